@import "stet/look";

@palette { color: #f2b544; gray: warm }

:root { --font-size: 14px; --font-heading: Georgia, "Liberation Serif", serif; }

html, body, main { height: 100%; margin: 0; overflow: hidden; }
main { display: grid; grid-template: 100% / 1fr 21rem; }

.meadow { position: relative; display: grid; background: #16241d; }
.picture { position: relative; overflow: hidden; background: #2c4a2c; }
.meadow canvas { position: absolute; inset: 0; width: 100%; height: 100%; touch-action: none; cursor: crosshair; outline-offset: -2px; }
.caption { position: absolute; left: 0.75rem; bottom: 0.75rem; display: grid; max-width: min(19rem, 60%); margin: 0; padding: 0.5rem 0.75rem; border-radius: 0.5rem; color: #f5eeda; background: #16241de6; pointer-events: none; }
.stage-name { position: absolute; translate: -50% -50%; padding: 0 0.45em; border: 1px solid var(--dye); border-radius: 1em; font-size: clamp(0.625rem, 1vw, 0.8rem); font-weight: 600; line-height: 1.3; color: #f5eeda; background: #16241de6; pointer-events: none; user-select: none; }
.keyboard-pointer { position: absolute; width: 1.3rem; height: 1.3rem; translate: -50% -50%; border: 2px solid white; border-radius: 50%; box-shadow: 0 0 0 2px #16241d; pointer-events: none; }
.keys { position: absolute; top: 0.5rem; right: 0.5rem; margin-left: 0.5rem; padding: 0.3rem 0.75rem; border-radius: 0.5rem; font-size: 0.75rem; color: #f5eeda; background: #16241de6; pointer-events: none; }
.keys dl { display: flex; flex-wrap: wrap; gap: 0.2rem 1rem; margin: 0; }
.keys dl > div { gap: 0.4rem; padding: 0; border: 0; }
.no-gpu { position: absolute; inset: 40% 1rem auto; }
.toasts { --toasts-inset: 1rem auto auto 1rem; }

.sidebar { display: flex; flex-direction: column; gap: 0.8rem; padding: 1.25rem; overflow-y: auto; color: #f5eeda; background: #16241d; --card: #20332a; --background: #20332a; }
.sidebar header, .sidebar section { display: flex; flex-direction: column; gap: 0.4rem; }
.sidebar section:last-child { gap: 0.7rem; }

/* However the sidebar is scrolled, this stays in view, and whatever takes the focus is clear of it. */
.in-view { position: sticky; inset-block: -1.25rem; z-index: 1; display: grid; gap: 0.4rem; margin: auto -1.25rem -0.8rem; padding: 0.6rem 1.25rem; background: #16241d; }
.sidebar { scroll-padding-block: 4rem; }
.sidebar:has(.verdict) { scroll-padding-block: 6rem; }
.pace { flex-wrap: nowrap; }

.sidebar p { margin: 0; }
.sidebar .muted { font-size: 0.75rem; }
.sidebar .row { --gap: 0.4rem; }
.sidebar h1 { margin: 0; font-size: 1.55rem; font-weight: 400; font-style: italic; }
.sidebar h2 { margin: 0; font-size: 1.05rem; font-weight: 400; }
.headline { min-height: 3em; color: #ffe08a; }
.segmented [aria-pressed="true"] { color: #16241d; background: #ffe08a; }
.so-far { display: grid; justify-items: end; line-height: 1.1; white-space: nowrap; font-variant-numeric: tabular-nums; }
.running-total { font-size: 0.85rem; color: #ffe08a; }
.clock { font-size: 1.1rem; }

.key { display: flex; flex-wrap: wrap; gap: 0.3rem 0.5rem; margin: 0; padding: 0; list-style: none; font-size: 0.75rem; }
.key li { display: flex; align-items: center; gap: 0.25rem; margin: 0; }
.key svg { width: 1.125rem; height: 1.125rem; border-radius: 0.2rem; background: #3f7a3a; }

.standing { --tone: #ee54b0; }
.aboard { --tone: #ff9a3a; }
.out { --tone: #cfd99a; }
.drain { display: flex; height: 0.6rem; border-radius: 1rem; overflow: hidden; }
.drain span { flex-basis: 0; background: var(--tone); }
.count { display: grid; grid-template-columns: repeat(3, 1fr); margin: 0; }
.count div { display: block; }
.count dt { font-size: 0.75rem; color: var(--tone); }
.count dd { margin: 0; font-size: 1.3rem; font-variant-numeric: tabular-nums; }

.bill { display: grid; grid-template-columns: repeat(3, 1fr); gap: 0.4rem 0; margin: 0; }
.bill div { display: block; }
.bill dt { font-size: 0.75rem; }
.bill dd { margin: 0; font-variant-numeric: tabular-nums; }
.bill :is(.total, .surveyor, .best) dd { font-size: 1.3rem; }
.bill .total { color: #ffe08a; }
.bill small { font-size: 0.75rem; opacity: 0.7; }
.verdict { font-size: 1rem; font-weight: 600; line-height: 1.25; color: #ffe08a; }

/* These match the colors in src/town/stages.stet. */
.poppy { --dye: #f0483a; }
.buttercup { --dye: #ffb81f; }
.kingfisher { --dye: #14b8c4; }
.cornflower { --dye: #5a6cf2; }
.foxglove { --dye: #ee54b0; }
.stage { display: flex; flex: 1; align-items: center; gap: 0.5rem; }
.stage::before { content: ""; width: 1.1rem; height: 0.65rem; border-radius: 1rem 1rem 0 0; background: var(--dye); }
.sidebar .sortable { gap: 0.2rem; }
.sidebar .sortable > li { padding-block: 0; }
.stage small { opacity: 0.7; }
.stage.closed { padding-left: 2.4rem; opacity: 0.45; }

/* A phone has no room to spare on the picture. So the caption and the zoom buttons get a strip
   under it, where the caption never has to move off a cross, and the toasts go over the sidebar. */
@media (max-width: 720px), (max-height: 480px) {
  .meadow { container-type: inline-size; padding-bottom: 4rem; }
  .caption { inset: auto 8rem 0 1.25rem; align-content: center; min-height: 4rem; max-width: none; padding: 0; font-size: 0.75rem; line-height: 1.25; transform: none !important; }
  .meadow .zoomable-buttons { bottom: 1rem; }
  .toasts { --toasts-inset: auto 0.5rem 4rem auto; }
}

/* In a narrow strip, a panel's caption may need five lines. */
@container (max-width: 400px) {
  .caption { inset-inline: 0.75rem 7.25rem; font-size: 0.6875rem; line-height: 1.15; }
}

/* Held upright, it has the sidebar under the picture. */
@media (max-width: 599px), (max-width: 720px) and (min-height: 481px) {
  main { grid-template: minmax(0, calc(78vw + 4rem)) minmax(40%, 1fr) / 100%; }
  .sidebar header { margin-top: -1.25rem; }
}
