// Has the copies among some siblings trade partners, so that an edit goes to one that needn't move.
part of matching

fn Matcher.is_edited(self, old_id: Id) -> Bool {
  @pairing.new_of(old_id) is some(new_id) and @was.digests[old_id] != @now.digests[new_id]
}

// Maps each old sibling to its partner, if there's a way to pair the copies with fewer moves.
fn Matcher.better_partners(
  self,
  olds: [Id],
  news: [Id],
  old_tokens: [Token],
  new_tokens: [Token],
) -> Map<Id, Id> {
  var pairs = List<(Size, Size)>()
  for new_at, new_id in news {
    old_id = @pairing.old_of(new_id) else continue
    old_at = @was.tree.position(old_id)
    if olds.get(old_at) == old_id { pairs.push((old_at, new_at)) }
  }

  better = with_fewer_moves(old_tokens, new_tokens, pairs) else return Map()
  Map.of(better, ((old_at, new_at)) => (olds[old_at], news[new_at]))
}

// Each new pair meets the same test as the pair of copies that it replaces.
fn Matcher.trade_copies(edit self, olds: [Id], partners: Map<Id, Id>) {
  claim every id: Id {
    olds.has(id) or @pairing.partner(id) == (old @pairing).partner(id)
  }

  if partners.is_empty() { return }
  traders = olds.filter(id => @pairing.new_of(id) != partners.get(id))
  for old_id in traders { @pairing.undo(old_id) }
  for old_id in traders {
    new_id = partners.get(old_id) else continue
    if @was.digests[old_id] == @now.digests[new_id] {
      @offer_copy(old_id, new_id)
    } else {
      @pair_similar([old_id], [new_id])
    }
  }
}
