.subjects { flex-wrap: wrap; max-width: 100%; margin-bottom: 0.5rem }
.subjects button { flex: 1 1 auto; min-width: 0; white-space: normal; overflow-wrap: anywhere }
.subjects .badge { flex: none }
