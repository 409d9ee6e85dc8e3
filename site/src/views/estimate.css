.estimate { --gap: 0.375rem; outline: 0 }
h3 { flex: 1; margin: 0; font-size: 0.875rem }
