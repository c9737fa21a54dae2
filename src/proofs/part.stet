part of part

// `was` is the earlier pool before the part's deferred lines, and `now` is it after them.
proof fn open_traces_fit<X: Extras>(part: Part<X>, was: Pool, now: Pool) {
  spec (backlog, later) = (part.backlog, part.reassembler.pool)

  require now.is_within(was)
  require every line in backlog.deferred {
    if line.form.role == :begin and line.is_inside {
      not now.has(backlog.sources.name(line.source))
    }
  }

  claim now.is_apart_from(later)
  claim now.lent_count + later.lent_count
    <= was.lent_count + part.newcomers(was, backlog.begun.size).size

  prove every id, begun in part.backlog.begun {
    if begun == :inside { not now.has(part.backlog.sources.name(id)) }
  }

  pool.lent_names_are_distinct(was)
  pool.lent_names_are_distinct(now)
  pool.lent_names_are_distinct(part.reassembler.pool)
  open = now.lent_names() + part.reassembler.pool.lent_names()
  room = was.lent_names() + part.newcomers(was, part.backlog.begun.size)
  prove every name in part.reassembler.pool.lent_names() { part.backlog.knows(name) }
  prove every name in part.reassembler.pool.lent_names() { room.has(name) }
  pigeonhole(open, name => name, room)
}
