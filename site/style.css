@import "stet/look";

/* The build works out the page's colors from this one, an indigo dye on undyed cloth. */
@palette { color: #3f4a8a; gray: warm }

:root {
  --font-heading: "Iowan Old Style", Charter, "Bitstream Charter", Georgia, "Noto Serif", "Liberation Serif", serif;
  --font-size: 15px;
  --background: light-dark(#faf7f1, #181614);
}

/* Each place has a color, which its thread keeps on every screen. */
.place-1 { --dye: light-dark(#b23a34, #ee8a80) }
.place-2 { --dye: light-dark(#b25a12, #efa262) }
.place-3 { --dye: light-dark(#8a7000, #dcc25a) }
.place-4 { --dye: light-dark(#41793a, #8dc784) }
.place-5 { --dye: light-dark(#14767e, #63c3cb) }
.place-6 { --dye: light-dark(#3f5cb0, #93abf2) }
.place-7 { --dye: light-dark(#8a4598, #d29ade) }

h1 { font-size: 1.9rem; letter-spacing: -0.01em }
h2 { font-size: 1.4rem }
h3 { font-size: 1.25rem }
h1, h2, h3 { font-family: var(--font-heading); overflow-wrap: anywhere }

.skein path { fill: none; stroke: var(--dye); stroke-width: 2px; stroke-linecap: round; vector-effect: non-scaling-stroke }
.brand .skein { width: 2rem; height: 1.75rem }

.welcome { display: grid; gap: 2rem 4rem; grid-template-columns: repeat(auto-fit, minmax(min(20rem, 100%), 1fr)); place-content: center; align-items: center; max-width: 60rem; min-height: 92dvh; margin-inline: auto; padding: 1.5rem }
.welcome h1 { font-size: 2.4rem; line-height: 1.1 }
.welcome .skein { width: 100%; height: 7rem }
.welcome .skein path { stroke-width: 4px }
.welcome .pitch { font-size: 1.1rem }

.sign-in { width: 100%; max-width: 24rem; margin-inline: auto }
.signed-out { visibility: hidden }
.sign-in-again { width: 26rem; border: 0; background: none; box-shadow: none }
.sign-in-again[open] { display: grid; gap: 1rem }
.sign-in-again > .row { order: -1 }
.sign-in-again::backdrop { background: var(--background) }

/* A column that's narrow enough to read in. */
.reading { --gap: 1.75rem; width: 100%; max-width: 46rem; margin-inline: auto }

/* Text that someone typed keeps its line breaks. */
.prose { margin: 0; max-width: none; line-height: 1.6; white-space: pre-wrap; overflow-wrap: anywhere }
.eyebrow { margin: 0; color: var(--dye, var(--muted-foreground)); font-size: 0.78rem; font-weight: 600; letter-spacing: 0.07em; text-transform: uppercase }
.numeral { display: grid; flex: none; place-items: center; width: 2.25rem; height: 2.25rem; border-radius: 50%; background: var(--dye); color: var(--card); font: 600 1.15rem var(--font-heading); font-variant-numeric: lining-nums }
.step { margin-block-start: 1rem; padding-block-start: 1.5rem; border-block-start: 1px solid var(--border); outline: none }
textarea { min-height: 6rem }
form { max-width: none }
form > footer { margin-block-start: 0; padding-block-start: 0; border: 0 }
.fine { margin: 0; max-width: none; overflow-wrap: anywhere; font-size: 0.87rem }

/* A closing note is set like a page of a book, with its thread's color down the edge. */
.leaf { --gap: 0.7rem; border-inline-start: 4px solid var(--dye) }
.note { font: 1.2rem/1.5 var(--font-heading) }

/* A card about someone's waiting topic, with that topic's words set off inside it. */
.caution { --gap: 0.75rem; border-color: light-dark(#e5c877, #6b5618); background: light-dark(#fffaeb, #262012) }
.caution h2, .caution h3 { margin: 0; font-size: 1.15rem }
.set-off { --gap: 0.4rem; padding-inline-start: 0.9rem; border-inline-start: 3px solid var(--border) }
