// Compares Document with the plain model, on generated contracts.
import random
import ./editor { as_request, message_for, stream_drafts, stream_requests }
import ./model { Definition, Destination, Given, Line, Message, Name, Nouns, Number, Title, Verb }
import ./protocol { Draft, Problem }

fn expect_what_the_model_gives(lines: [Line], known: [Given] = []) {
  drafts = lines.map(line => Draft { text: line.text(), heading: line.is_flagged() })
  (open, closed) = stream_drafts(drafts, known.map(message_for))

  // A mark is pending for just as long as its link could change.
  expect open.shown() == model.expected(lines, known, is_closed: false).shown
  closed.expect_as_modeled(lines, known)
}

test "streaming ends with the links and findings of reading the whole contract" (
  lines: List<Line>,
) {
  expect_what_the_model_gives(lines)
}

// Lines that are drawn one by one seldom name the same term, item or annex.
test "the model agrees on a contract that uses the same lines again and again" (
  pools: [List<Line>; 3],
  seed: u64,
) {
  pool = pools.flat_map(lines => lines)
  var rng = random.new(seed), lines = List<Line>()
  for _ in 0..30 { lines.push(rng.choice(pool) else break) }
  expect_what_the_model_gives(lines)
}

// With one term and few places, a pointer often leads to a definition, or just misses one.
fn lines_about_one_term() -> List<Line> {
  var lines: List<Line> = [:use([:fee], none, false), :item(:a), :item(:i)]
  var destinations: List<Destination> = [:clause(:one, [:a], :unsaid), :clause(:one, [], :body)]
  for verb in Verb.all {
    lines.push(:define([:fee], [Definition { verb, is_plural: true }], none))
  }

  for number in [Number.one, :one_one, :two] {
    lines.push(:clause(number, :bare))
    destinations.push(:clause(number, [], :unsaid))
  }

  for name in [Name { annex: :lettered }, Name { annex: :numbered }] {
    lines.push(:annex(name, Title { caption: :nothing, parent: none, has_second_line: false }))
    destinations.extend([:annex(name), :clause(:one, [], :annex(name))])
  }

  lines + destinations.map(destination => Line.point([:fee], destination))
}

test "the model agrees on a contract that's full of pointers" (seed: u64) {
  pool = lines_about_one_term()
  var rng = random.new(seed)
  for size in [10, 20, 30] {
    expect_what_the_model_gives(List.filled_by(size, _ => pool[rng.below(pool.size)]))
  }
}

test "the model agrees on any contract, whatever is known" (lines: List<Line>, known: List<Given>) {
  expect_what_the_model_gives(lines, known)
}

test "the model agrees where a few terms overlap, and are often known as well" (seed: u64) {
  terms: List<Nouns> = [[:fee], [:tax], [:fee, :tax], [:tax, :fee], [:fee, :tax, :fee]]
  sources: List<model.Source?> = [none, :lease, :order]
  var pool = lines_about_one_term(), rng = random.new(seed)
  for nouns in terms {
    pool.extend([:use(nouns, none, true), :use(nouns, [:tax, :fee], false), :open_with(nouns)])
    pool.push(:define(nouns, [Definition { verb: :means, is_plural: false }], none))
  }

  for size in [10, 20, 30] {
    known = List.filled_by(size / 4, _ => Given {
      nouns: terms[rng.below(terms.size)],
      is_plural: rng.below(2) == 0,
      source: sources[rng.below(sources.size)],
    })

    expect_what_the_model_gives(List.filled_by(size, _ => pool[rng.below(pool.size)]), known)
  }
}

// Checks each refusal, and that the other messages end as they would with what's known sent first.
fn expect_the_same_whenever_known(messages: [Message]) {
  var accepted = List<Message>()
  for message in messages {
    if message is :known(given) and model.is_refused(given, after: accepted) {
      expect stream_requests((accepted + [message]).map(as_request)) fails Problem { .. }
    } else {
      accepted.push(message)
    }
  }

  (open, closed) = stream_requests(accepted.map(as_request))
  expect open.shown() == model.shown_while_open(accepted)
  closed.expect_as_modeled(model.lines_of(accepted), model.known_of(accepted))
}

type FewMessages = List<Message> where it.size <= 20

test "what's known may come at any point, unless it would change what's settled" (
  messages: FewMessages,
) {
  expect_the_same_whenever_known(messages)
}

test "the model agrees on what's known late where a few terms overlap, and parts often end" (
  seed: u64,
) {
  terms: List<Nouns> = [[:fee], [:tax], [:fee, :tax], [:tax, :fee], [:fee, :tax, :fee]]
  sources: List<model.Source?> = [none, :lease, :order]
  title = Title { caption: :nothing, parent: none, has_second_line: false }
  var rng = random.new(seed)
  for size in [6, 10, 16] {
    expect_the_same_whenever_known(List.filled_by(size, _ => {
      (nouns, is_plural) = (terms[rng.below(terms.size)], rng.below(2) == 0)
      verb: Verb = if rng.below(3) == 0 { :includes } else { :means }
      match rng.below(9) {
        0 | 1 => Message.line(:annex(Name { annex: :lettered }, title))
        2 => Message.line(:define(nouns, [Definition { verb, is_plural }], none))
        3 => Message.line(:use(nouns, none, is_plural))
        4 => Message.line(:use(nouns, terms[rng.below(terms.size)], is_plural))
        5 => Message.line(:open_with(nouns))
        else => Message.known(Given { nouns, is_plural, source: sources[rng.below(sources.size)] })
      }
    }))
  }
}
