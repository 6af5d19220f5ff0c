.pattern {
  --tint: var(--tint-1);
  --ink: var(--ink-1);
  --line: color-mix(in oklab, var(--ink) 32%, var(--tint));
  background-color: var(--tint);
}

.depth {
  background-image: repeating-radial-gradient(circle at 72% 50%, var(--line) 0 2px, transparent 3px 12px);
}

.motion {
  --tint: var(--tint-2);
  --ink: var(--ink-2);
  background-image: repeating-linear-gradient(115deg, var(--tint) 0, var(--line) 11px, var(--tint) 22px);
}

.color {
  background-image: repeating-linear-gradient(90deg, transparent 0 9px, var(--tint-3) 9px 13px),
    linear-gradient(100deg in oklch longer hue, oklch(0.75 0.11 20 / 0.7), oklch(0.75 0.11 320 / 0.7));
}

.attention {
  --tint: var(--tint-4);
  --ink: var(--ink-4);
  background-image: radial-gradient(circle at 50% 50%, var(--ink) 5px, var(--tint) 6px 13px, transparent 14px),
    radial-gradient(circle, var(--line) 3px, transparent 4px);
  background-position: center;
  background-size: auto, 18px 18px;
}

.body {
  --tint: var(--tint-5);
  --ink: var(--ink-5);
  background-image: repeating-conic-gradient(at 28% 50%, var(--line) 0 5deg, transparent 6deg 15deg);
}

.space {
  --tint: var(--tint-6);
  --ink: var(--ink-6);
  background-image: repeating-linear-gradient(30deg, var(--line) 0 1px, transparent 2px 18px),
    repeating-linear-gradient(-30deg, var(--line) 0 1px, transparent 2px 18px);
}

.facts { display: flex; flex-wrap: wrap; align-items: center; gap: 0.25rem 1rem; margin: 0; padding: 0; list-style: none }
.facts li { display: flex; align-items: center; gap: 0.3rem; margin: 0; color: var(--muted-foreground) }
.facts .pay { color: var(--foreground); font-size: 1.15em; font-weight: 650 }
