@import "stet/look";

/* The build works out the page's colors from this one, which is a cymbal's bronze. */
@palette { color: #b4690e; gray: warm; buttons: ink }

h1, .brand, .stats dd:first-of-type { font-weight: 750; letter-spacing: -0.02em }
.empty > .row { justify-content: center; margin-top: 1rem }
.account-link { display: flex; text-decoration: none }
.model { display: block; font-weight: normal }

/* Each drummer has one of these colors, which all show up on the rug and in light and dark. */
.color-0 { --drummer: #a78bfa }
.color-1 { --drummer: #14b8a6 }
.color-2 { --drummer: #f4626f }
.color-3 { --drummer: #3b9cf6 }
.color-4 { --drummer: #8cc63f }
.color-5 { --drummer: #f59e42 }
.color-6 { --drummer: #e879d9 }
.color-7 { --drummer: #8a9bb0 }
.color-8 { --drummer: #e3cf3d }
.color-9 { --drummer: #5fd3f0 }

.drummer::before {
  content: "";
  display: inline-block;
  width: 0.65em;
  height: 0.65em;
  margin-inline-end: 0.5em;
  border-radius: 50%;
  background: var(--drummer);
}

.stake-bar {
  display: flex;
  gap: 2px;
  min-width: 6rem;
  height: 0.6rem;
  overflow: hidden;
  border-radius: 1rem;
}
.stake-bar:empty { background: var(--muted) }
.stake-bar > span { background: var(--drummer) }

.doorway { max-width: 30rem; margin-inline: auto; padding: 10vh 1rem 2rem }
.sign-in > svg { width: 3rem; height: 3rem; color: var(--primary-text) }
.sign-in { width: 100%; max-width: 24rem; margin-inline: auto }
.signed-out { visibility: hidden }
.sign-in-again { width: 26rem; border: 0; background: none; box-shadow: none }
.sign-in-again[open] { display: grid; gap: 1rem }
.sign-in-again > .row { order: -1 }
.sign-in-again::backdrop { background: var(--background) }
fieldset[name=code] { display: contents }

.stats { margin-block-end: 1.5rem }
.stage { display: flex; flex-wrap: wrap; gap: 1.5rem 2rem; align-items: start }
.stage > figure { flex: 3 1 32rem; min-width: 0; margin: 0 }
.stage figcaption { margin-top: 0.5rem }
.stage > div { flex: 1 1 15rem }

.page-form { width: 100%; max-width: 38rem; margin-inline: auto }
.columns > aside, .columns > form { align-self: start }
.pair { display: grid; grid-template-columns: repeat(auto-fit, minmax(14rem, 1fr)); gap: 1rem }
/* These are a draft's "Continue here" and "Discard". */
form > :not(header, fieldset, footer) button + button { margin-inline-start: 0.5rem }
.note { white-space: pre-wrap; overflow-wrap: anywhere }

.lengths { width: 100% }
.lengths > button { flex: 1 }
.swaps { display: grid; grid-template-columns: repeat(auto-fill, minmax(9.5rem, 1fr)); gap: 0.5rem }
.swaps label {
  padding: 0.65rem 0.75rem;
  border: 1px solid var(--border);
  border-radius: var(--radius);
  background: var(--card);
  cursor: pointer;
  overflow-wrap: anywhere;
}
.swaps label:has(:checked) { border-color: var(--primary-text); background: var(--accent) }
.trailing { margin-inline-start: 0.5rem }

.debts li { align-items: center }
.debts small { padding-inline-start: 1.15rem }
.to-record small, .left-out small { white-space: normal; overflow-wrap: anywhere }
.debts strong { min-width: 4.5rem; text-align: end }

.steps { margin: 0; padding: 0.25rem 0; list-style: none }

.break .row, .awaited > .row, .markable > .row { flex: 1; justify-content: space-between }
.break p, .awaited p { overflow-wrap: anywhere }

.net-changes summary small, .balances summary small { flex: 1 }
