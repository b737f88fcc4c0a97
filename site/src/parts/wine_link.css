a {
  color: inherit;
  font-weight: inherit;
  text-decoration: underline color-mix(in srgb, currentColor 20%, transparent);
}
a:hover { color: var(--primary-text); text-decoration-color: currentColor }
