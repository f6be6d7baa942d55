.times { margin: 0; font-size: .9rem; font-weight: 500 }
.columns { --column-width: 13rem; --gap: 1rem }
