# Prints the trace of a busy server. With `-v objects=10000000` it has 5 million points in 1 GB.
#
# Each request builds a tree, replaces five entries of a long-lived cache, and drops the tree. Every
# 700th also builds and drops a tree of 100,000 objects. Addresses are used again once they're free.

# Each awk has its own rand(), and this gives the same trace in all of them.
function below(limit) {
  seed = seed * 48271 % 2147483647
  return seed % limit
}

function allocate(    id) {
  id = free_count > 0 ? free[--free_count] : sprintf("0x7f3a%08x", 64 * addresses++)
  print "alloc", id, 16 * (1 + below(below(5) > 0 ? 8 : 64))
  allocated++
  return id
}

function point(    place) {
  place = below(below(5) < 3 ? 12 : 2500)
  print "point src/server/m" place % 40 ".c:" place
}

# Only the root, nodes[0], is left held.
function build(nodes, size,    at, parent, children) {
  for (at = 0; at < size; at++) {
    nodes[at] = allocate()
    children[at] = 0
    if (at > 0) {
      parent = below(at)
      print "link", nodes[parent], ++children[parent], nodes[at]
      if (below(5) == 0) print "link", nodes[at], 0, nodes[parent]
      print "drop", nodes[at]
    }
    if (below(2) == 0) point()
  }
}

function discard(nodes, size,    at) {
  print "drop", nodes[0]
  for (at = 0; at < size; at++) free[free_count++] = nodes[at]
  point()
}

function replace_entry(field,    entry, at) {
  build(entry, 5)
  print "link", cache, field, entry[0]
  print "drop", entry[0]
  for (at = 0; at < 5; at++) {
    if ((field, at) in cached) free[free_count++] = cached[field, at]
    cached[field, at] = entry[at]
  }
}

BEGIN {
  seed = 1
  cache = allocate()
  for (request = 1; allocated < objects; request++) {
    size = 20 + below(381)
    build(tree, size)
    for (count = 0; count < 5; count++) replace_entry(below(20000))
    discard(tree, size)
    if (request % 700 == 0) {
      build(tree, 100000)
      discard(tree, 100000)
    }
  }
}
