# One more package for packages.machine, which no training run has seen.

file /deps/yaml/manifest "yaml 3.0\n"
file /deps/yaml/lib/main "load\n"
