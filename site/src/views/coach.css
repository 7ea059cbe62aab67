.coach { display: flex; justify-content: center; align-items: center; gap: .5rem; padding: .7rem 1rem 0; color: var(--brass); font: italic 1.05rem/1.2 var(--font-heading) }
.coach :global(svg) { flex: none }

/* The notes below shouldn't jump when the advice changes. */
@variant narrow {
  .coach { min-height: 4.1rem; font-size: .92rem }
}

@variant short {
  .coach { min-height: 0; padding-top: .3rem; font-size: .85rem }
}
