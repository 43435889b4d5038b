.marked { display: flex; flex-wrap: wrap; align-items: center; gap: .15rem .5rem; min-width: 0 }
.marked > * { max-width: 100% }

/* These headings wrap, so that "End pair" stays in view. */
.roommates :global(th button) { height: auto; text-align: start; white-space: normal; overflow-wrap: anywhere }

/* On a phone, a long name doesn't fit beside its card's label, so it goes under it. */
@media (max-width: 30rem) {
  .roommates :global(td.roommate) { padding-inline-start: 0 }
  .roommates :global(td.roommate)::before { display: block; float: none; margin-inline: 0 }
}
