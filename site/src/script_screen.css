.workbench { display: grid; grid-template-columns: 22rem minmax(0, 1fr); align-items: start; gap: 1.5rem }

@media (width < 56rem) {
  .workbench { grid-template-columns: minmax(0, 1fr) }
}
