.question { flex-wrap: wrap }
.question > .texts { flex: 1 1 16rem; min-width: 0 }
.question > .segmented { flex: none }

/* Two values may differ only in their spaces. */
.mention { margin: 0; white-space: pre-wrap; overflow-wrap: anywhere }
