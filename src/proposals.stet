// Edits and batches that are held back because they would clash, each with its repair.
import server/store
import ./cells { Name, Update }
import ./clashes { Clash }
import ./promises
import ./refusal { Refusal }

pub const max_open_per_engineer = 20

// After a restart, a line takes up to 275 bytes. So these take about 315 MB, and with 512 MB the
// store takes changes until it holds 384 MB.
const max_backlog = 1_200_000

// It's the revision that saved the proposal, so no two have the same one.
pub type ProposalId = Int

// A proposal never changes, so its clashes are those at the time that it was made.
pub data Proposal {
  author: Name,
  is_batch: Bool,
  edits: List<Update>,  // One for each cell that was named, in the order of their names.
  clashes: List<Clash>,
  renumberings: List<Update>,
}

pub Proposal is store.Row {
  version = 2

  fn upgrade(take old: ProposalV1) -> Proposal {
    ProposalV1 { author, request, clashes, renumberings } = take old
    Proposal { author, is_batch: false, edits: [request], clashes, renumberings }
  }
}

// A proposal as it was saved before there were batches.
data ProposalV1 { author: Name, request: Update, clashes: List<Clash>, renumberings: List<Update> }

pub ProposalV1 is store.Row

// How many lines it's sent as. A single edit is shown on the PROPOSAL line itself.
pub fn Proposal.line_count(self) -> Size {
  (if @is_batch { 1 } else { 0 }) + @edits.size + @clashes.size + @renumberings.size
}

pub fn Proposal.updates(self) -> List<Update> { @edits + @renumberings }

// A RENUMBER line only shows a name and an identity. So a repair mustn't change anything else about
// a cell, from how the edits leave it, or name a cell twice.
pub spec fn only_renumber(renumberings: [Update], edits: [Update]) -> Bool {
  every i, update in renumberings {
    update.after is some(after)
      and update.before?.signal == after.signal
      and (every edited in edits { edited.name != update.name or edited.after == update.before })
      and every j in 0..i { renumberings[j].name != update.name }
  }
}

data ProposalIndexes { author: store.Index<Text> }

ProposalIndexes is store.Indexes<ProposalId, Proposal> {
  fn add_keys(edit self, _id: ProposalId, proposal: Proposal) { @author.add(proposal.author) }
}

pub type Proposals {
  pub readonly open: store.Table<ProposalId, Proposal, store.InMemory, ProposalIndexes> =
    store.Table(),
}

pub Proposals is store.Tables

pub fn Proposals.new() -> Proposals { Proposals {} }

pub spec fn Proposals.are_as_shown(self) -> Bool {
  every id: ProposalId {
    if @open.row(id) is some(proposal) { only_renumber(proposal.renumberings, proposal.edits) }
  }
}

// How many lines the open proposals have between them.
pub spec fn Proposals.backlog(self) -> Int {
  @open.entries().sum(((_, proposal)) => proposal.line_count())
}

// If the author has too many open, this closes their oldest. Refusing the new one would hide its
// clashes from them. If this fails, discard the proposals.
pub fn Proposals.add(edit self, id: ProposalId, proposal: Proposal) {
  claim if @backlog() <= promises.backlog_limit {
    succeeds
  } else {
    fails :clash(found, some(:backlog)) and found == proposal.clashes
  }

  claim (old self).open.row(id) is none and @open.row(id) == proposal
  claim every other: ProposalId {
    if other != id {
      @open.row(other) == (old self).open.row(other)
        or (@open.row(other) is none and (old self).open.row(other)?.author == proposal.author)
    }
  }

  earlier = @open.all_with_key(it => it.author, proposal.author).keys()
  @open.insert(id, proposal)
  if earlier.size >= max_open_per_engineer { @open.remove(earlier[0]) }

  if @count_lines() > max_backlog { fail Refusal.clash(proposal.clashes, :backlog) }
}

fn Proposals.count_lines(self) -> Int {
  claim result == @backlog()

  ids = @open.all().keys()
  ids.map(id => @open.read(id, it => it.line_count()) else panic("its id was just listed")).sum()
}

pub fn Proposals.close(edit self, id: ProposalId) -> Proposal {
  claim @backlog() <= (old self).backlog()

  proposal = @open.get(id) else fail Refusal.closed(id)
  @open.remove(id)
  proposal
}
