// Why a scan, as corrected, depends only on which corrections cover it.
part of correcting

proof fn scan_ignores_order(
  scan: Scan,
  a: [Scan],
  b: [Scan],
  first: [Correction],
  second: [Correction],
) {
  require is_permutation(a, b), is_permutation(first, second), have_distinct_stamps(first)
  claim as_corrected(scan, a, first) == as_corrected(scan, b, second)

  id = id_of(scan)
  prove every one in first { covers(one, id, a) == covers(one, id, b) } by {
    link_ignores_order(one.named, id, b, a)
  }

  prove every one in first {
    counts_for(one, id, a, first) == counts_for(one, id, b, second)
  }
}

proof fn link_ignores_order(x: ScanId, y: ScanId, a: [Scan], b: [Scan]) {
  require is_permutation(a, b)
  claim if are_linked(x, y, a) { are_linked(x, y, b) }

  prove every scan in of_copy(b, x.barcode) { of_copy(a, x.barcode).has(scan) }
}

// This is why a restore reaches every scan that the corrections which it undoes did.
proof fn links_pass_on(a: ScanId, b: ScanId, c: ScanId, scans: [Scan]) {
  require are_distinct(scans)
  claim if are_linked(a, b, scans) and are_linked(b, c, scans) { are_linked(a, c, scans) }

  first = scans.first_where(scan => id_of(scan) == a) else return
  second = scans.first_where(scan => id_of(scan) == b) else return
  third = scans.first_where(scan => id_of(scan) == c) else return
  if are_linked(a, b, scans) and are_linked(b, c, scans) {
    rescans.alike_passes_on(first, second, third, of_copy(scans, a.barcode))
  }
}

proof fn scan_is_restored(scan: Scan, restore: Correction, scans: [Scan], all: [Correction]) {
  require are_distinct(scans), have_distinct_stamps(all)
  require all.has(restore), restore.amendment is :restore
  claim as_corrected(scan, scans, all)
    == as_corrected(scan, scans, all.filter(one => not is_undone_by(restore, one, scans)))

  own = id_of(scan)
  others = all.filter(one => not is_undone_by(restore, one, scans))
  if are_linked(restore.named, own, scans) {
    // Of the corrections that cover this scan, just those after the restore are left.
    prove every one in all {
      if covers(one, own, scans) {
        is_undone_by(restore, one, scans) == not comes_after(one.stamp, restore.stamp)
      }
    } by {
      // A correction that covers this scan is linked to the restore through it.
      links_pass_on(one.named, own, restore.named, scans)
    }

    prove every one in others {
      counts_for(one, own, scans, all) == counts_for(one, own, scans, others)
    }

    return
  }

  // Any other scan has none of the restored one's corrections, so it keeps all its own.
  prove every one in all {
    not (is_undone_by(restore, one, scans) and covers(one, own, scans))
  } by {
    // One that the restore undid, and that covered this scan, would link the two.
    links_pass_on(restore.named, one.named, own, scans)
  }

  prove every one in all {
    counts_for(one, own, scans, all) == counts_for(one, own, scans, others)
  }
}

proof fn filter_map_ignores_order(a: [Scan], b: [Scan], f: fn(Scan) -> Scan?) {
  require is_permutation(a, b)
  claim is_permutation(a.filter_map(f), b.filter_map(f))

  filters_then_maps(a, f)
}

proof fn filters_then_maps(scans: [Scan], f: fn(Scan) -> Scan?) {
  claim scans.filter_map(f)
    == scans.filter(scan => f(scan) is not none).map(scan => f(scan) else scan)
}
