// Why a batch that has just its file's records has just its file's changes.
part of batch_reader

proof fn is_stated_by_its_records(changes: Batch, records: [Record]) {
  require records.first() == :header(changes.header), has_just(changes, records)

  spec entries = records.map(record => record.entry())
  claim changes.is_stated_by(entries)

  sender = changes.header.town
  prove every record in records {
    if record is :move(_, _, _) {
      any move in changes.moves { record.is_for(move, sender) }
    }
  } by {
    if record is :move(from, to, town) {
      move = Move { line: from.line, range: from.range, to, town: town else sender }
      prove record.is_for(move, sender) and changes.moves.has(move)
    }
  }
}
