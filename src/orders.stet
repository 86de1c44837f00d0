// Which orders the trailers and their dollies can be coupled in.
import ./fleet { Dolly, Fleet, Hitch, HitchKind, Trailer, are_alike }

// A trailer and the dolly that carries it, as indexes into a fleet's lists. A trailer that couples
// directly has no dolly.
pub data Link { trailer: Int, dolly: Int? }

// From the front of the train to the back.
pub type Order = List<Link>

// An order as the operator typed it, where a trailer that needs one of the yard's dollies may have
// none yet.
pub type Draft = List<Link>

spec fn is_fifth_wheel_for(hitch: Hitch, trailer: Trailer) -> Bool {
  hitch.kind == :fifth_wheel and hitch.size == trailer.kingpin
}

spec fn dolly_joins(hitch: Hitch, dolly: Dolly, trailer: Trailer) -> Bool {
  hitch.kind == :drawbar and hitch.size == dolly.eye and is_fifth_wheel_for(dolly.hitch, trailer)
}

// Any of a yard's dollies that fits may be used. Of dollies without names, only the first is.
spec fn can_tow(fleet: Fleet, hitch: Hitch?, link: Link) -> Bool {
  tow = hitch else return false
  trailer = fleet.trailers.get(link.trailer) else return false
  index = link.dolly else return is_fifth_wheel_for(tow, trailer)
  fleet.dollies.get(index) is some(dolly)
    and dolly_joins(tow, dolly, trailer)
    and (fleet.has_yard()
      or every earlier in 0..index { not dolly_joins(tow, fleet.dollies[earlier], trailer) })
}

spec fn hitch_ahead(fleet: Fleet, order: [Link], place: Int) -> Hitch? {
  if place == 0 { return fleet.truck.hitch }
  ahead = try order.get(place - 1)
  fleet.trailers.get(ahead.trailer)?.hitch
}

pub spec fn uses(order: [Link], dolly: Int) -> Int { order.count(link => link.dolly == dolly) }

pub spec fn is_in_stock(fleet: Fleet, order: [Link]) -> Bool {
  not fleet.has_yard()
    or every index, dolly in fleet.dollies { uses(order, index) <= (dolly.count else 1) }
}

// Whether these links can start a train: no trailer is used twice, each fits the hitch ahead, and
// there are enough dollies.
pub spec fn can_start(fleet: Fleet, order: [Link]) -> Bool {
  (every i in 0..order.size {
    every j in 0..i { order[j].trailer != order[i].trailer }
  })
    and every i in 0..order.size { can_tow(fleet, hitch_ahead(fleet, order, i), order[i]) }
    and is_in_stock(fleet, order)
}

// Whether the link fits the hitch, or leaves its dolly out.
spec fn could_tow(fleet: Fleet, hitch: Hitch?, link: Link) -> Bool {
  can_tow(fleet, hitch, link)
    or (fleet.has_yard() and link.dolly is none and 0 <= link.trailer < fleet.trailers.size)
}

// Whether these links could start a train, but for the dollies that they leave out.
spec fn could_start(fleet: Fleet, draft: [Link]) -> Bool {
  (every i in 0..draft.size {
    every j in 0..i { draft[j].trailer != draft[i].trailer }
  })
    and every i in 0..draft.size { could_tow(fleet, hitch_ahead(fleet, draft, i), draft[i]) }
    and is_in_stock(fleet, draft)
}

pub spec fn is_draft(fleet: Fleet, draft: [Link]) -> Bool {
  draft.size == fleet.trailers.size and could_start(fleet, draft)
}

// Whether the order can be coupled, whatever its loads.
pub spec fn is_permitted(fleet: Fleet, order: [Link]) -> Bool {
  order.size == fleet.trailers.size and can_start(fleet, order)
}

// Whether the two links have the same trailer, on alike dollies or on none.
pub spec fn is_same_link(fleet: Fleet, one: Link, other: Link) -> Bool {
  if one.trailer != other.trailer { return false }
  index = one.dolly else return other.dolly is none
  other_index = other.dolly else return false
  fleet.dollies.get(index) is some(dolly)
    and fleet.dollies.get(other_index) is some(other_dolly)
    and are_alike(dolly, other_dolly)
}

// Whether the two orders differ only in which alike dolly goes where.
pub spec fn is_same_train(fleet: Fleet, one: [Link], other: [Link]) -> Bool {
  one.size == other.size and every place, link in one { is_same_link(fleet, link, other[place]) }
}

// Returns the ways that the trailer fits behind `start`, whether or not their dollies are in stock.
fn couplings(fleet: Fleet, start: [Link], trailer: Int) -> List<Link> {
  require 0 <= trailer < fleet.trailers.size
  claim every link: Link {
    result.has(link)
      == (link.trailer == trailer and can_tow(fleet, hitch_ahead(fleet, start, start.size), link))
  }

  claim every link: Link { result.count_of(link) <= 1 }

  kingpin = fleet.trailers[trailer].kingpin
  hitch = if start.last() is some(last) {
    fleet.trailers[last.trailer].hitch else return []
  } else {
    fleet.truck.hitch
  }

  if hitch.kind == :fifth_wheel {
    return if hitch.size == kingpin { [Link { trailer, dolly: none }] } else { [] }
  }

  var links = List<Link>()
  for index, dolly in fleet.dollies {
    invariant fleet.has_yard() or every earlier in 0..index {
      not dolly_joins(hitch, fleet.dollies[earlier], fleet.trailers[trailer])
    }

    invariant every link: Link {
      links.has(link)
        == (link.trailer == trailer
          and link.dolly is some(used)
          and used < index
          and can_tow(fleet, hitch, link))
    }

    if dolly.eye == hitch.size and dolly.hitch.size == kingpin {
      links.push(Link { trailer, dolly: index })
      if not fleet.has_yard() { break }
    }
  }

  links
}

fn has_trailer(order: [Link], trailer: Int) -> Bool { order.any(link => link.trailer == trailer) }

// Whether the link needs another of a dolly that `start` has used up.
pub fn is_short(fleet: Fleet, start: [Link], link: Link) -> Bool {
  fleet.has_yard()
    and link.dolly is some(index)
    and start.count(used => used.dolly == index) >= fleet.dollies[index].stock()
}

// A link can be added to the start of a train just if it can follow that.
pub proof fn one_more(fleet: Fleet, start: [Link], link: Link) {
  require can_start(fleet, start)
  claim can_start(fleet, start + [link]) == can_follow(fleet, start, link)
}

pub spec fn can_follow(fleet: Fleet, start: [Link], link: Link) -> Bool {
  (every used in start { used.trailer != link.trailer })
    and can_tow(fleet, hitch_ahead(fleet, start, start.size), link)
    and if fleet.has_yard() and link.dolly is some(index) {
      uses(start, index) < (fleet.dollies[index].count else 1)
    }
}

pub proof fn each_follows(fleet: Fleet, order: [Link], place: Int) {
  claim if is_permitted(fleet, order) and 0 <= place < order.size {
    can_follow(fleet, order[..place], order[place])
  }
}

pub fn next_links(fleet: Fleet, start: [Link]) -> List<Link> {
  claim every link: Link { result.has(link) == can_follow(fleet, start, link) }
  claim every link: Link { result.count_of(link) <= 1 }

  var links = List<Link>()
  for trailer in 0..fleet.trailers.size {
    invariant every link: Link {
      links.has(link)
        == (link.trailer < trailer
          and not has_trailer(start, link.trailer)
          and can_tow(fleet, hitch_ahead(fleet, start, start.size), link))
    }

    invariant every link: Link { links.count_of(link) <= 1 }

    if not has_trailer(start, trailer) { links.append(couplings(fleet, start, trailer)) }
  }

  links.filter(link => not is_short(fleet, start, link))
}

// Returns the fewest dollies that the yard would need besides its stock to couple some order, loads
// aside. It's none if higher counts wouldn't do.
pub fn fewest_extra(fleet: Fleet, start: [Link] = []) -> Int? {
  if start.size == fleet.trailers.size { return 0 }

  var tried = List<(Text, (HitchKind, Text)?)>(), totals = List<Int>()
  for trailer in 0..fleet.trailers.size {
    // Trailers with the same ends need the same dollies, so it's enough to try one of them.
    ends = ends_of(fleet.trailers[trailer])
    if has_trailer(start, trailer) or tried.has(ends) { continue }
    tried.push(ends)

    // Dollies that fit the same coupling fit all the same ones, so any that's left is as good.
    fitting = couplings(fleet, start, trailer)
    link = fitting.min_by(way => is_short(fleet, start, way)) else continue
    behind = fewest_extra(fleet, start + [link]) else continue
    totals.push(behind + Int(is_short(fleet, start, link)))
  }

  totals.min()
}

fn ends_of(trailer: Trailer) -> (Text, (HitchKind, Text)?) {
  (trailer.kingpin, trailer.hitch.map(hitch => (hitch.kind, hitch.size)))
}

// Whether this is a draft whose first `count` trailers have all the dollies that they need.
pub spec fn is_filled_to(fleet: Fleet, draft: [Link], count: Int) -> Bool {
  is_draft(fleet, draft)
    and 0 <= count <= draft.size
    and every i in 0..count { can_tow(fleet, hitch_ahead(fleet, draft, i), draft[i]) }
}

pub spec fn is_option(fleet: Fleet, draft: [Link], place: Int, link: Link) -> Bool {
  draft.get(place) is some(given)
    and link.trailer == given.trailer
    and can_tow(fleet, hitch_ahead(fleet, draft, place), link)
    and (link == given
      or (given.dolly is none
        and link.dolly is some(index)
        and uses(draft, index) < (fleet.dollies[index].count else 1)))
}

pub fn with_link(fleet: Fleet, draft: [Link], place: Int, link: Link) -> Draft {
  proved require is_filled_to(fleet, draft, place) and is_option(fleet, draft, place, link)
  claim is_filled_to(fleet, result, place + 1)

  var next: Draft = copy draft
  next[place] = link
  next
}

// Returns the links that could take this place in the draft, in the file's order. A dolly that the
// draft has anywhere isn't free for another place.
pub fn options(fleet: Fleet, draft: [Link], place: Int) -> List<Link> {
  proved require is_draft(fleet, draft)
  claim every link in result { is_option(fleet, draft, place, link) }
  claim if is_permitted(fleet, draft) { result.first() == draft[place] }

  link = draft[place]
  if link.dolly is not none { return [link] }
  couplings(fleet, draft[..place], link.trailer).filter(way => not is_short(fleet, draft, way))
}

// No trailer is left in the yard, or needed in two places.
pub proof fn uses_each_trailer_once(fleet: Fleet, order: [Link], trailer: Int) {
  require is_permitted(fleet, order), 0 <= trailer < fleet.trailers.size
  claim order.map(link => link.trailer).count_of(trailer) == 1

  pigeonhole_in_range(order.map(link => link.trailer), index => index, 0, fleet.trailers.size)
}

// Whether the word is the link's trailer, after its dolly and a plus sign if that has a name.
spec fn spells(fleet: Fleet, link: Link, word: Str) -> Bool {
  fleet.trailers.get(link.trailer) is some(trailer)
    and if link.dolly is some(index) and fleet.dollies.get(index)?.name is some(dolly_name) {
      word == "{dolly_name}+{trailer.name}"
    } else {
      word == trailer.name
    }
}

pub spec fn has_names(fleet: Fleet, order: [Link], words: [Str]) -> Bool {
  order.size == words.size and every place, link in order { spells(fleet, link, words[place]) }
}

// A file is refused unless this holds.
pub spec fn has_own_names(fleet: Fleet) -> Bool {
  (every i, trailer in fleet.trailers {
    every j in 0..i { fleet.trailers[j].name != trailer.name }
  })
    and if fleet.has_yard() {
      every i, dolly in fleet.dollies {
        dolly.name is not none and every j in 0..i { fleet.dollies[j].name != dolly.name }
      }
    }
}

pub data Refusal { message: Text }

// Returns what the operator spelled out, if all that it names fits and is in stock.
pub fn named(fleet: Fleet, words: [Str]) -> Draft {
  claim if succeeds { is_draft(fleet, result) and has_names(fleet, result, words) }

  // An order that's spelled in full is read back as itself.
  claim every order: Order {
    if has_own_names(fleet) and is_permitted(fleet, order) and has_names(fleet, order, words) {
      succeeds and result == order
    }
  }

  var draft = Draft()
  for place, word in words {
    invariant every order: Order {
      if has_own_names(fleet) and is_permitted(fleet, order) and has_names(fleet, order, words) {
        draft == order[..place]
      }
    }

    prove every order: Order {
      if is_permitted(fleet, order) and place < order.size and draft == order[..place] {
        can_follow(fleet, draft, order[place])
      }
    } by {
      each_follows(fleet, order, place)
    }

    draft.push(named_link(fleet, draft, word))
  }

  if draft.size != fleet.trailers.size {
    fail Refusal { message: "the order has to name all {fleet.trailers.size} trailers" }
  }

  draft
}

fn named_link(fleet: Fleet, start: [Link], word: Str) -> Link {
  proved require could_start(fleet, start)
  claim if succeeds {
    could_start(fleet, start + [result]) and spells(fleet, result, word)
  }

  claim every link: Link {
    if has_own_names(fleet) and can_follow(fleet, start, link) and spells(fleet, link, word) {
      succeeds and result == link
    }
  }

  (dolly_name, name) = split_names(fleet, word)
  trailer = fleet.trailers.find_where(known => known.name == name)
    else fail Refusal { message: "there's no trailer named \"{name}\"" }
  if has_trailer(start, trailer) { fail Refusal { message: "{name} is in the order twice" } }

  fitting = couplings(fleet, start, trailer)
  if fleet.has_yard() and dolly_name is none and not fitting.is_empty() {
    return Link { trailer, dolly: none }
  }

  link = fitting.first_where(way => spell_link(fleet, way) == word)
    else fail Refusal { message: misfit(fleet, start, fitting, dolly_name, name) }
  if is_short(fleet, start, link) {
    dolly = fleet.dollies[link.dolly else panic("only a dolly can run short")]
    fail Refusal {
      message: "dolly {dolly_name else panic("a yard's dollies have names")} is used more often than its count of {dolly.stock()}",
    }
  }

  link
}

// Returns the dolly's name and the trailer's.
fn split_names(fleet: Fleet, word: Str) -> (Str?, Str) {
  claim every link: Link {
    if spells(fleet, link, word) {
      result.1 == fleet.trailers[link.trailer].name
        and result.0
          == if link.dolly is some(index) { fleet.dollies.get(index)?.name } else { none }
    }
  }

  if fleet.has_yard() and word.cut_last('+') is (dolly_name, some(name)) {
    return (dolly_name, name)
  }

  (none, word)
}

// Says why the trailer can't follow `start` as it was spelled. It only fits in these ways.
fn misfit(fleet: Fleet, start: [Link], fitting: [Link], dolly_name: Str?, name: Str) -> Text {
  ahead = if start.last() is some(last) {
    "{fleet.trailers[last.trailer].name}"
  } else {
    "the truck"
  }

  given = dolly_name else return "{name} can't be coupled behind {ahead}"
  if not fleet.dollies.any(dolly => dolly.name == given) {
    "there's no dolly named \"{given}\""
  } else if fitting.any(way => way.dolly is none) {
    "{name} couples directly behind {ahead}, without dolly {given}"
  } else {
    "dolly {given} doesn't fit between {ahead} and {name}"
  }
}

fn spell_link(fleet: Fleet, link: Link) -> Text {
  claim spells(fleet, link, result)

  name = fleet.trailers[link.trailer].name
  if link.dolly is some(index) and fleet.dollies[index].name is some(dolly_name) {
    return "{dolly_name}+{name}"
  }

  name
}

// Spells an order as `named` reads it, with commas.
pub fn spell(fleet: Fleet, order: [Link]) -> Text {
  order.map(link => spell_link(fleet, link)).join(",")
}
