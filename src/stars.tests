import ./input_csv { header, row }
import ./sky { Position }

type Small = Int where 0 <= it <= 5

fn sighting_of(of_date: Int, j2000: Int?, pier: PierSide) -> Sighting {
  Sighting {
    ..input_csv.parse_sightings("{header}\n{row}")[0],
    right_ascension: of_date * 72 * angle.degree,
    j2000: j2000.map(it => Position { right_ascension: it * 72 * angle.degree, declination: 0 }),
    pier,
  }
}

// Each number is that many fifths of a turn, so 5 is 0.
test "rows are of one star just if a chain of shared positions joins them" (
  rows: List<(Small, Small?, PierSide)>,
) {
  all = rows.map(((of_date, j2000, pier)) => sighting_of(of_date, j2000, pier))
  grouping = by_either_position(all)
  for start, sighting in all {
    joined = graph.reachable([start], from => {
      (of_date, j2000, pier) = rows[from]
      List.filled_by(rows.size, to => to).filter(to => {
        shares_j2000 = j2000 is some(a) and rows[to].1 is some(b) and a % 5 == b % 5
        rows[to].2 == pier and (rows[to].0 % 5 == of_date % 5 or shares_j2000)
      })
    })

    for at, other in all {
      expect (grouping.star_of(other) == grouping.star_of(sighting)) == joined.has(at)
    }
  }
}
