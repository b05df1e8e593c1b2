// What a visitor sees: what the app is for, and the form to sign in.
import icons { Icon }
import ../../share/placing { Placing }
import ./placing_label { PlacingLabel }
import ./sign_in { SignInForm }

table when_placed(placing: Placing) -> Str {
  :alone           => "After two unaided outings in that boat, in this wind or stronger."
  :with_instructor => "While they build up that experience."
  :ashore          => "When the wind is over your limit. Staff can't raise it."
}

pub view Welcome() {
  <main class="welcome">
    <div class="pitch">
      <Icon name={icons.sailboat} class="logo"/>
      <h1>"Cleared for This Wind"</h1>
      <p>"See whether your child sails today, and why."</p>
    </div>
    <div class="door"><SignInForm/></div>
    <ul>
      for placing in Placing.all key placing {
        <li class="placed-{placing.name}">
          <PlacingLabel placing={placing}/>{when_placed(placing)}
        </li>
      }
    </ul>
  </main>
}
