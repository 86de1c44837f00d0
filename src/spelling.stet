// An order as text, such as cattle,long+hay,steel: how one is spelled, how one that's typed is
// read, and why it may be refused.
import ./couplings { Link, fits, has_trailer, hitch_ahead }
import ./fleet { Fleet, Hitch }
import ./orders { Order, Refusal }
import ./yard

// An order as the operator typed it, where a trailer that needs one of the yard's dollies may have
// none yet.
pub type Draft = List<Link>

spec fn fits_or_omits_dolly(fleet: Fleet, hitch: Hitch?, link: Link) -> Bool {
  fits(fleet, hitch, link)
    or (fleet.has_yard() and link.dolly is none and 0 <= link.trailer < fleet.trailers.size)
}

// This is `orders.is_start_of_order`, but a link may leave its dolly out.
spec fn is_start_of_draft(fleet: Fleet, draft: [Link]) -> Bool {
  (every i in 0..draft.size {
    every j in 0..i { draft[j].trailer != draft[i].trailer }
  })
    and every i in 0..draft.size {
      fits_or_omits_dolly(fleet, hitch_ahead(fleet, draft, i), draft[i])
    }
    and yard.is_in_stock(fleet, draft)
}

pub spec fn is_draft(fleet: Fleet, draft: [Link]) -> Bool {
  draft.size == fleet.trailers.size and is_start_of_draft(fleet, draft)
}

// Whether the word is the link's trailer, after its dolly and a plus sign if that has a name.
spec fn spells(fleet: Fleet, link: Link, word: Str) -> Bool {
  fleet.trailers.get(link.trailer) is some(trailer)
    and if link.dolly is some(index) and fleet.dollies.get(index)?.name is some(dolly_name) {
      word == "{dolly_name}+{trailer.name}"
    } else {
      word == trailer.name
    }
}

pub spec fn has_names(fleet: Fleet, order: [Link], words: [Str]) -> Bool {
  order.size == words.size and every place, link in order { spells(fleet, link, words[place]) }
}

// A file is refused unless this holds.
pub spec fn has_own_names(fleet: Fleet) -> Bool {
  (every i, trailer in fleet.trailers {
    every j in 0..i { fleet.trailers[j].name != trailer.name }
  })
    and if fleet.has_yard() {
      every i, dolly in fleet.dollies {
        dolly.name is not none and every j in 0..i { fleet.dollies[j].name != dolly.name }
      }
    }
}

// Returns what the operator spelled out, if all that it names fits and is in stock.
pub fn parse(fleet: Fleet, words: [Str]) -> Draft {
  claim if succeeds { is_draft(fleet, result) and has_names(fleet, result, words) }

  // An order that's spelled in full is read back as itself.
  claim every order: Order {
    if has_own_names(fleet)
        and orders.is_permitted(fleet, order)
        and has_names(fleet, order, words) {
      succeeds and result == order
    }
  }

  var draft = Draft()
  for place, word in words {
    invariant every order: Order {
      if has_own_names(fleet)
          and orders.is_permitted(fleet, order)
          and has_names(fleet, order, words) {
        draft == order[..place]
      }
    }

    prove every order: Order {
      if orders.is_permitted(fleet, order) and place < order.size and draft == order[..place] {
        orders.can_follow(fleet, draft, order[place])
      }
    } by {
      orders.each_follows(fleet, order, place)
    }

    draft.push(parse_link(fleet, draft, word))
  }

  if draft.size != fleet.trailers.size {
    fail Refusal { message: "the order has to name all {fleet.trailers.size} trailers" }
  }

  draft
}

fn parse_link(fleet: Fleet, start: [Link], word: Str) -> Link {
  proved require is_start_of_draft(fleet, start)
  claim if succeeds {
    is_start_of_draft(fleet, start + [result]) and spells(fleet, result, word)
  }

  claim every link: Link {
    if has_own_names(fleet)
        and orders.can_follow(fleet, start, link)
        and spells(fleet, link, word) {
      succeeds and result == link
    }
  }

  (dolly_name, name) = split_names(fleet, word)
  trailer = fleet.trailers.find_where(known => known.name == name)
    else fail Refusal { message: "there's no trailer named \"{name}\"" }
  if has_trailer(start, trailer) { fail Refusal { message: "{name} is in the order twice" } }

  fitting = couplings.fitting_links(fleet, start, trailer)
  if fleet.has_yard() and dolly_name is none and not fitting.is_empty() {
    return Link { trailer, dolly: none }
  }

  link = fitting.first_where(way => spell_link(fleet, way) == word)
    else fail Refusal { message: misfit(fleet, start, fitting, dolly_name, name) }
  if yard.is_short(fleet, start, link) {
    dolly = fleet.dollies[link.dolly else panic("only a dolly can run short")]
    fail Refusal {
      message: "dolly {dolly_name else panic("a yard's dollies have names")} is used more often than its count of {dolly.stock()}",
    }
  }

  link
}

// Returns the dolly's name and the trailer's.
fn split_names(fleet: Fleet, word: Str) -> (Str?, Str) {
  claim every link: Link {
    if spells(fleet, link, word) {
      result.1 == fleet.trailers[link.trailer].name
        and result.0
          == if link.dolly is some(index) { fleet.dollies.get(index)?.name } else { none }
    }
  }

  if fleet.has_yard() and word.cut_last('+') is (dolly_name, some(name)) {
    return (dolly_name, name)
  }

  (none, word)
}

// Says why the trailer can't follow `start` as it was spelled. It only fits in these ways.
fn misfit(fleet: Fleet, start: [Link], fitting: [Link], dolly_name: Str?, name: Str) -> Text {
  ahead = if start.last() is some(last) {
    "{fleet.trailers[last.trailer].name}"
  } else {
    "the truck"
  }

  given = dolly_name else return "{name} can't be coupled behind {ahead}"
  if not fleet.dollies.any(dolly => dolly.name == given) {
    "there's no dolly named \"{given}\""
  } else if fitting.any(way => way.dolly is none) {
    "{name} couples directly behind {ahead}, without dolly {given}"
  } else {
    "dolly {given} doesn't fit between {ahead} and {name}"
  }
}

fn spell_link(fleet: Fleet, link: Link) -> Text {
  claim spells(fleet, link, result)

  name = fleet.trailers[link.trailer].name
  if link.dolly is some(index) and fleet.dollies[index].name is some(dolly_name) {
    return "{dolly_name}+{name}"
  }

  name
}

// Spells an order as `parse` reads it, with commas.
pub fn spell(fleet: Fleet, order: [Link]) -> Text {
  order.map(link => spell_link(fleet, link)).join(",")
}
