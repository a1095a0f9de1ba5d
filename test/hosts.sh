#!/bin/sh
set -e

# Builds the package for Python, JavaScript and Wasm, and calls it from each.
rm -rf tmp/hosts  # A wheel's name changes with the code, so an old one would stay beside the new.
stet build --lib python backbone.stet -o tmp/hosts/wheel
python3 -m zipfile -e tmp/hosts/wheel/*.whl tmp/hosts/site-packages
PYTHONPATH=tmp/hosts/site-packages python3 -B -m unittest discover -s hosts/python

node=$(command -v nodejs || command -v node)  # Debian's is called nodejs.
for target in js wasm; do
  stet build --lib $target backbone.stet -o tmp/hosts/$target
  LIBRARY=tmp/hosts/$target/index.js "$node" hosts/javascript/backbone.test.mjs
done
