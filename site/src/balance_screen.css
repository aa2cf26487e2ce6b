.step { display: grid; justify-items: start; padding-block: .25rem }
.step a { color: var(--muted-foreground); font-size: .85rem; font-weight: 400 }
.standing { display: inline-grid; padding: .2rem .5rem; line-height: 1.2 }

.chosen {
  border-radius: calc(var(--radius) / 1.5);
  background: color-mix(in srgb, var(--primary) 14%, transparent);
  color: var(--primary-text);
}
