.form-dialog { width: min(50rem, 100vw - 1.2rem); max-width: none }
form { max-width: none }
.extra { margin-inline-end: auto }
