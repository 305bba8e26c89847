# One more source for docs.machine, which no training run has seen.

file /src/news "Faster\n"
