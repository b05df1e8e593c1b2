.pitch { display: grid; justify-items: center; gap: 0.5rem; padding: 2.5rem 1rem 6rem; text-align: center; font-size: 1.125rem; color: #fff; background: var(--sea) }
.logo { width: 3rem; height: 3rem }
h1 { margin: 0; font-size: clamp(1.875rem, 6vw, 3rem); color: inherit }
.door { margin-top: -4rem; padding-inline: 1rem }

ul { display: grid; grid-template-columns: repeat(auto-fit, minmax(15rem, 1fr)); gap: 0.75rem; max-width: 58rem; margin: 2rem auto; padding: 0 1rem; list-style: none }
li { display: grid; align-content: start; gap: 0.25rem; margin: 0; padding: 1rem; border-radius: 0.75rem; background: var(--placing-soft) }
