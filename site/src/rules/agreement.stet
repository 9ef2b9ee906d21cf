// How the answers to different questions fit together. Nothing here runs.
