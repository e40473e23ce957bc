// Lets starts that are waiting for the same search share one. A fleet that boots at once would
// otherwise read the same 10,000 runs for each device, and the last would run out of time.
import filters { Filter }
import ./plan { StageName }
import ./shares { Match }
import ./strategy { Strategy }

// All that a search depends on. The filter has the facts that it asks about filled in, so boots
// which only differ in other facts ask the same question.
pub data Question { config_id: Int, stage_names: List<StageName>, filter: Filter, limit: Size }

// Searches are numbered from 1, as they begin.
data Search { number: Int, question: Question, matches: List<Match> }

// That's up to 18 MB of matches.
const max_kept = 100

pub type Recent { begun: Int = 0, kept: Deque<Search> = Deque() }

pub fn Recent.new() -> Recent { Recent {} }

// allow(shared-between-owners): A question names its config, which belongs to one fleet.
pub locked port Searches = Recent { count_begun, begin, find, keep }

fn Recent.count_begun(self) -> Int { @begun }

fn Recent.begin(edit self) -> Int {
  @begun += 1
  @begun
}

fn Recent.find(self, question: Question, after: Int) -> List<Match>? {
  for search in @kept {
    if search.number > after and search.question == question { return search.matches }
  }

  none
}

fn Recent.keep(edit self, take search: Search) {
  @kept.retain(other => other.question != search.question)
  if @kept.size >= max_kept { _ = @kept.pop_front() }
  @kept.push_back(search)
}

// When a start began to wait for its turn.
pub type Arrival { searches_begun: Int }

pub fn arrive() -> Arrival { Arrival { searches_begun: Searches.count_begun() } }

// Only a search that began after the start arrived will do for it, so it never misses a run that
// had finished by then.
pub fn share<E>(
  arrival: Arrival,
  question: Question,
  strategy: Strategy,
  search: fn() -> List<Match> fails E,
) -> List<Match> {
  if Searches.find(question, after: arrival.searches_begun) is some(shared) { return shared }

  number = Searches.begin()
  matches = search()
  if strategy.is_shared(matches.size) { Searches.keep(Search { number, question, matches }) }

  matches
}
