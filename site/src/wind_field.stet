// A field for a number of knots, which says what that wind is like as it's typed.
import editing { Draft }
import ../../share/wind { Knots, force_of }

pub view WindField(label: Str, edit knots: Draft<Knots>, ...input) {
  <div class="wind-field">
    <label>
      {label}
      <span class="input">
        <input
          aria-label={label}
          inputmode="numeric"
          autocomplete="off"
          required
          value={edit @knots}
          ...
        />
        <span>"knots"</span>
      </span>
    </label>
    <small class="muted">
      if @knots.value() is some(typed) {
        "{force_of(typed).label()}. {force_of(typed).water}"
      } else {
        "A gentle breeze is 7 to 10 knots, and a fresh one is 17 to 21."
      }
    </small>
  </div>
}
