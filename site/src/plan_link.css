.run-picker :global(input) { width: 100% }
.later-trips small { white-space: normal }

@media (max-width: 640px) {
  .run-picker { grid-column: 1 / -1 }
}
