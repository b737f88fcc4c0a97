.pace { display: flex; flex-wrap: wrap; gap: 0.5rem 0.75rem; align-items: center }
.pace > div { flex: 1 1 18rem }
.pace h2, .pace p { margin: 0 }
label { flex: 0 1 16rem }

/* The buttons come after the slider here, so that they can't push it from under a finger. */
@media (max-width: 70rem) {
  .pace > div { flex-basis: 100%; min-height: 4.6rem }
  .pace button { order: 1 }
}
