/* The page's colors and its frame. Red is kept for what's wrong, and amber for standing aside. */
:root {
  --font-heading: "Iowan Old Style", Charter, "Palatino Linotype", Georgia, serif;
  --font-size: 14px;
  --paper: light-dark(#fbf9f4, #171614);
  --sheet: light-dark(#fffefb, #1e1d1a);
  --eligible: light-dark(#2b7a68, #5cbfa8);
  --eligible-soft: light-dark(#d9ebe3, #21403a);
  --aside: light-dark(#c9820a, #e9ad45);
  --aside-soft: light-dark(#fbebc8, #43341a);
  --alarm: light-dark(#c22e2e, #ff7d72);
  --alarm-soft: light-dark(#fbdcd8, #522522);
  --hatch-aside: repeating-linear-gradient(135deg, var(--aside) 0 1.5px, var(--aside-soft) 1.5px 5px);
  --hatch-recess: repeating-linear-gradient(135deg, light-dark(#0000001a, #ffffff1c) 0 1px, transparent 1px 6px);
}

[class*="tone-"] {
  --tint: light-dark(oklch(0.93 calc(var(--chroma) * 0.4) var(--hue)), oklch(0.32 calc(var(--chroma) * 0.45) var(--hue)));
  --ink: light-dark(oklch(0.46 var(--chroma) var(--hue)), oklch(0.8 var(--chroma) var(--hue)));
  --chroma: 0.1;
}
.tone-0 { --hue: 80; --chroma: 0.01 }
.tone-1 { --hue: 265; --chroma: 0.04 }
.tone-2 { --hue: 135 }
.tone-3 { --hue: 255 }
.tone-4 { --hue: 335 }
.tone-5 { --hue: 205 }
.tone-6 { --hue: 295 }

h2, h3 { font-family: var(--font-heading) }
body { background: var(--paper) }

.app { display: flex; flex-direction: column; height: 100dvh }
.app > main { flex: 1; min-height: 0 }
.app > main > [role=tabpanel] { height: 100%; margin: 0; padding: 0 }

.masthead {
  display: flex;
  flex-wrap: wrap;
  align-items: center;
  gap: 0.5rem 1.5rem;
  padding: 0.7rem 1.25rem;
  border-top: 4px solid var(--eligible);
  border-bottom: 1px solid var(--border);
}
.masthead hgroup { flex: 1 1 14rem; min-width: 0; gap: 0 }
.masthead h1 { font-size: 1.45rem; line-height: 1.2; overflow-wrap: anywhere }
.masthead p { margin: 0; color: var(--muted-foreground); font-size: 0.8rem }
.masthead .badge { margin-right: 0.5rem }
.masthead > [role=tablist] { border: 0; box-shadow: none }
.masthead-tools { display: flex; flex: 1 1 14rem; align-items: center; justify-content: end; gap: 0.5rem; white-space: nowrap }
.quorum-field { display: flex; align-items: center; gap: 0.5rem }
.quorum-field input { width: 4.2rem }
