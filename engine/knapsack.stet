// Finds the cheapest options that weigh enough. The table has a column for each price, and not for
// each weight, so large weights take no more work.

part of estimate

// Returns the least that options which weigh `need` can cost, and moves such options to the front.
// If none cost less than `limit`, it returns that and leaves them alone.
fn put_cheapest_first(need: Int, limit: Int, edit options: List<Option>, edit budget: Budget) -> Int
    fails OutOfBudget {
  spec terms = terms_of(old options)

  proved require limit >= 0 and weight_of(terms_of(options)) <= Int.max_value()
  claim is_permutation(options, old options) and budget.left <= (old budget).left
  claim if succeeds { 0 <= result <= limit }
  claim if succeeds {
    every votes: [Bool] {
      if score(terms, votes) >= need { places_won_in(terms, votes) >= result }
    }
  }

  // A row has the most weight that each price can buy, from the options before it.
  budget.spend(limit)
  var rows: List<List<Int>> = [List.filled(limit, 0)]
  for at, option in options {
    invariant rows.size == at + 1 and every row in rows { row.size == limit }
    invariant is_row_of(rows[at], terms[..at]) and budget.left <= (old budget).left

    budget.spend(limit)
    rows.push(next_row(rows[at], option, proof_only(terms[..at])))
  }

  cheapest = rows[options.size].find_where(weight => weight >= need) else return limit
  move_to_front(cheapest, rows, edit options)
  cheapest
}

spec fn is_row_of(row: [Int], terms: [Term]) -> Bool {
  (every weight in row { 0 <= weight <= weight_of(terms) }) and every votes: [Bool] {
    every price in 0..row.size {
      if places_won_in(terms, votes) <= price { score(terms, votes) <= row[price] }
    }
  }
}

fn next_row(row: [Int], option: Option, before: ProofOnly<[Term]>) -> List<Int> {
  proved require is_row_of(row, before)
    and weight_of(before) + option.term.weight <= Int.max_value()
  claim result.size == row.size and is_row_of(result, before + [option.term])

  List.filled_by(row.size, price => {
    if price < option.price {
      row[price]
    } else {
      max(row[price], row[price - option.price] + option.term.weight)
    }
  })
}

// Follows the table back from its last row, to see which options this price was spent on.
fn move_to_front(price: Int, rows: [List<Int>], edit options: List<Option>) {
  proved require price >= 0
    and rows.size == options.size + 1
    and every row in rows { price < row.size }
  claim is_permutation(options, old options)

  var left = price, end = options.size
  for at in reverse 0..options.size {
    if options[at].price <= left and rows[at + 1][left] > rows[at][left] {
      left -= options[at].price
    } else {
      end -= 1
      options.swap(at, end)
    }
  }
}
