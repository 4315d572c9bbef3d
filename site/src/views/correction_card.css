header { min-height: 2.4rem }

.key-picker { display: flex; flex-wrap: wrap; gap: 0.75rem 1.75rem; align-items: center }
.key-picker > div { display: flex; gap: 0.35rem; align-items: center }
.key-picker .bubble { width: 2rem; height: 2rem }
.key-picker .bubble:first-child { margin-left: 0.25rem }
.key-picker .bubble:disabled { opacity: 0.25 }

.banner {
  display: flex; flex-wrap: wrap; gap: 0.5rem; justify-content: end; align-items: center;
  padding: 0.5rem 0.6rem 0.5rem 0.85rem; border-radius: var(--radius);
  background: var(--wash); color: var(--foreground);
}
.banner p { flex: 1 1 18rem }
.banner b { color: var(--ink) }
