// Why dealing words out by shard, and then collecting each shard's, loses none.
part of spelling

spec fn moved_to(moves: [List<WordList>], shard: Int, choice: Choice) -> Int {
  moves.sum(lists => if 0 <= shard < lists.size { lists[shard].held(choice) } else { 0 })
}

spec fn moved_before(moves: [List<WordList>], shard: Int, choice: Choice) -> Int {
  moves.sum(lists => lists[..shard.clamp(0, lists.size)].sum(list => list.held(choice)))
}

proof fn one_more_shard(moves: [List<WordList>], shard: Int) {
  require shard >= 0
  decreases moves.size
  claim every choice: Choice {
    moved_before(moves, shard + 1, choice)
      == moved_before(moves, shard, choice) + moved_to(moves, shard, choice)
  }

  if moves.size > 0 { one_more_shard(moves[..moves.size - 1], shard) }
}

proof fn all_are_moved(moves: [List<WordList>], taken: [WordList]) {
  require moves.size == taken.size
  require every i, lists in moves {
    lists.size == shard_count and every choice: Choice {
      lists.sum(list => list.held(choice)) == in_words_of(taken[i].contents, choice)
    }
  }

  decreases moves.size
  claim every choice: Choice {
    moved_before(moves, shard_count, choice)
      == taken.sum(runs => in_words_of(runs.contents, choice))
  }

  if moves.size > 0 {
    all_are_moved(moves[..moves.size - 1], taken[..moves.size - 1])
  }
}
