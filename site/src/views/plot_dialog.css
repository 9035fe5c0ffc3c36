.chooser { gap: 0.5rem; margin-block: 0.75rem; padding: 1rem }
.problems { display: grid; gap: 0.15rem; margin-bottom: 0.75rem }
pre { margin: 0; font-size: 0.75rem; line-height: 1.35 }
.format { margin-block: 0.6rem 0; padding-left: 1.1rem; font-size: 0.8rem }
