@import "stet/look";

@palette { color: #2450c8; gray: warm }

:root { --radius: 0.75rem; --font-size: 1rem; --spacing: 4.5px }

/* Each of her buttons has one color everywhere. They differ in lightness too, for any color vision. */
.left { --side: #2450c8; --on-side: #fff }
.right { --side: #ffc53d; --on-side: #261b00 }

.logo { width: 2.25rem; height: auto; flex: none }
.logo circle { fill: var(--side) }
.shell { outline: none }
.account-link { flex-wrap: nowrap; min-width: 0; color: inherit; text-decoration: none }
.account-link .wide-only { overflow: hidden; text-overflow: ellipsis; white-space: nowrap }

/* If she's an organizer, her five links would be too wide for a small tablet's top bar. */
@media (48rem < width < 58rem) {
  .shell nav:has(> :nth-child(5)) svg { display: none }
}

main { overflow-wrap: anywhere }
.columns { align-items: start }

.way-back {
  position: fixed;
  inset: auto 1rem calc(var(--look-bars) - 2.5rem);
  max-width: 40rem;
  height: 5rem;
  margin-inline: auto;
  font-size: 1.4rem;
}
main:has(~ .way-back) { padding-bottom: 8rem }

.asking { --column-width: 22rem }
.choices-field { display: grid; gap: 0.375rem }
.sent { --gap: 0.75rem; list-style: none; padding: 0; margin: 0 }
.sent > li { display: grid; gap: 0.375rem; padding: 1rem 1.25rem }
.sent :is(h3, p) { margin: 0 }
.sent .reply {
  justify-self: start;
  margin-block: 0.25rem;
  padding: 0.4rem 1rem;
  border-radius: 1.25rem 1.25rem 1.25rem 0.25rem;
  background: var(--primary);
  color: var(--primary-foreground);
  font-size: 1.25rem;
  font-weight: 600;
}

.sign-in { width: 100%; max-width: 24rem; margin: 8vh auto 0 }
.sign-in .logo { width: 4.5rem }
.signed-out { visibility: hidden }
.sign-in-again { width: 26rem; border: 0; background: none; box-shadow: none }
.sign-in-again[open] { display: grid; gap: 1rem }
.sign-in-again > .row { order: -1 }
.sign-in-again .sign-in { margin-top: 0 }
.sign-in-again::backdrop { background: var(--background) }
