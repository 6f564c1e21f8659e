import random
import ./model { Wish, ahead, behind, six_groups }

const groups: List<GroupId> = [1, 2, 3, 4, 5]

test "a wish that fits gets an order" {
  expect judge(groups, [behind(2, 1)], ahead(5, 2)) == :fits([5, 1, 2, 3, 4])
}

test "a place behind a band is only promised once" {
  expect judge(groups, [ahead(4, 5), behind(2, 1)], behind(3, 1)) == :conflicts_with([behind(2, 1)])
}

test "a chain reads from one end to the other, and has no bystanders" {
  accepted = [ahead(3, 4), ahead(5, 4), behind(3, 2), ahead(1, 2)]
  expect judge(groups, accepted, ahead(4, 1))
    == :conflicts_with([ahead(1, 2), behind(3, 2), ahead(3, 4)])
}

test "nobody can march between a band and its group" {
  expect judge(groups, [behind(2, 1), ahead(1, 3)], ahead(3, 2))
    == :conflicts_with([behind(2, 1), ahead(1, 3)])
  expect judge(groups, [ahead(1, 2), ahead(1, 3), ahead(3, 2)], behind(2, 1))
    == :conflicts_with([ahead(1, 3), ahead(3, 2)])
}

// Judges the wishes one by one, as a marshal would.
fn expect_model_agrees(wishes: [Wish]) {
  orders = model.all_orders(six_groups)
  var accepted = List<Promise>(), valid = copy orders
  for wish in model.as_promises(wishes) {
    remaining = valid.filter(order => model.is_kept(order, wish))
    match judge(six_groups, accepted, wish) {
      :fits(order) => {
        expect remaining.has(order)
        accepted.push(wish)
        valid = remaining
      }
      :conflicts_with(chain) => {
        expect remaining.is_empty()

        // Giving up any one link would settle this conflict.
        for link in chain {
          rest = chain.filter(other => other != link) + [wish]
          expect orders.any(order => rest.all(promise => model.is_kept(order, promise)))
        }
      }
    }
  }
}

test "a wish is refused exactly when no order keeps it" (wishes: List<Wish>) {
  expect_model_agrees(wishes)
}

// Generated lists are mostly short, and rare chains need many wishes.
test "the same holds for long lists of wishes" {
  set_time_limit(120s)
  var rng = random.new(11)
  for _ in 0..300 { expect_model_agrees(model.random_wishes(edit rng, 20)) }
}
