// Puts a slip's requests in the order in which they were sent.
import ./requests { Request }
import ./sources { Place, Source }

// Files go by the date, the sequence number and the time in their headers. Whole files with the
// same header go by name.
spec fn is_no_later(a: Place, b: Place) -> Bool {
  if a.source == b.source or (a.source.reach is :whole and b.source.reach is :whole) {
    (a.source.created, a.source.sequence, a.source.time, a.source.name, a.line)
      <= (b.source.created, b.source.sequence, b.source.time, b.source.name, b.line)
  } else {
    (a.source.created, a.source.sequence, a.source.time)
      <= (b.source.created, b.source.sequence, b.source.time)
  }
}

pub spec fn are_in_order(requests: [Request]) -> Bool {
  every j in 0..requests.size {
    every i in 0..j { is_no_later(requests[i].place, requests[j].place) }
  }
}

// A cut-short copy takes its original's turn. By its own name, it could move the original's
// requests ahead of another file with the same header, and so change which of two rebates stands.
pub fn sort_requests(edit requests: List<Request>) {
  claim is_permutation(requests, old requests) and are_in_order(requests)

  requests.sort_by(request => request.place.order())
  if requests.all(request => request.place.source.reach is :whole) { return }
  originals = find_originals(requests)
  requests.sort_by(request => {
    source = request.place.source
    (source.header(), originals.get(source) else source.name, request.place.order())
  })
}

// For each cut-short file, names the one that reaches furthest of those that begin with its
// requests.
fn find_originals(sorted: [Request]) -> Map<Source, Text> {
  claim every source, _ in result { source.reach is :cut_short(_) }

  files = sorted
    .chunks_by(request => request.place.source)
    .map(own => (own[0].place.source, own.map(request => request.gist())))
  var originals = Map<Source, Text>()
  for (source, asks) in files {
    if source.reach is :whole { continue }
    var original = source
    for (other, its_asks) in files {
      reaches_further = other.reach.order() > original.reach.order()
      if reaches_further and its_asks.starts_with(asks) { original = other }
    }

    originals[source] = original.name
  }

  originals
}
