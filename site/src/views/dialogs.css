/* Most checks are over in a moment, and the dialog would only flash. */
.checking, .checking::backdrop { animation: appear 150ms 400ms backwards }

@keyframes appear {
  from { opacity: 0 }
}
