@import "stet/look";

/* The green of cassava leaves. The grades go from pale gold to toasted brown. */
@palette { color: #2f6b3a; gray: warm }

:root {
  --radius: 0.625rem;
  --font-heading: Georgia, "Noto Serif", serif;
  --background: light-dark(#fdfaf2, #17140f);
  --offer-background: light-dark(#e4f2df, #1c3020);
  --offer-text: light-dark(#1d5429, #a5dcab);
}

.grade-fine { --grade: light-dark(#dfae2b, #eec75a) }
.grade-medium { --grade: light-dark(#d9772a, #e8914a) }
.grade-coarse { --grade: light-dark(#8a4f2a, #b97b52) }

.sieve { width: var(--sieve-size, 2.5rem); height: var(--sieve-size, 2.5rem); flex: none; fill: var(--grade) }
.sieve .rim { fill-opacity: 0.12; stroke: var(--grade); stroke-width: 4 }

.brand { --sieve-size: 1.75rem; font-family: var(--font-heading) }
.my-name { max-width: 14rem; overflow: hidden; text-overflow: ellipsis; white-space: nowrap }
.grade-cards { display: grid; grid-template-columns: repeat(auto-fit, minmax(min(18rem, 100%), 1fr)); gap: 1rem; align-items: start }
.three-across { display: grid; grid-template-columns: repeat(auto-fill, minmax(11rem, 1fr)); gap: 1rem; width: 100% }
.alert { max-width: none }
.stats { margin-bottom: 1.75rem }
.error-page { max-width: 36rem; margin-inline: auto; padding: 4rem 1.5rem; text-align: center }
.small-width { max-width: 28rem }
.medium-width { max-width: 42rem }
@media print { .screen-only { display: none !important } }
@media screen { .print-only { display: none } }

/* On a phone, Reduce and Cancel go along the foot of their order's card, big enough for a thumb. */
.reduce { margin-inline-end: 0.25rem }
@media screen and (max-width: 30rem) {
  td:has(.reduce) { order: 9; display: flex; flex-basis: 100%; gap: 0.5rem; margin-block: 0.5rem 0.25rem }
  td:has(.reduce) button { flex: 1; min-height: 2.75rem }
}

.welcome { display: grid; gap: 2rem 4rem; align-content: center; align-items: center; max-width: 60rem; min-height: 100dvh; margin-inline: auto; padding: 1.5rem }
.welcome h1 { font-size: clamp(2rem, 5vw, 3rem); line-height: 1.1 }
.welcome .pitch { --sieve-size: clamp(4rem, 10vw, 6.5rem); font-size: 1.125rem }
@media (min-width: 48rem) { .welcome { grid-template-columns: 1fr 24rem } }

.sign-in { width: 100%; max-width: 24rem; margin-inline: auto }
.signed-out { visibility: hidden }
.sign-in-again { width: 26rem; border: 0; background: none; box-shadow: none }
.sign-in-again[open] { display: grid; gap: 1rem }
.sign-in-again > .row { order: -1 }
.sign-in-again::backdrop { background: var(--background) }
