.wording { overflow-wrap: anywhere }
.marks { display: flex; flex-wrap: wrap; gap: 0 .75rem }
