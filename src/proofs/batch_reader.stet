// Why a batch that has just its file's records has just its file's changes.
part of batch_reader

proof fn is_stated_by_its_records(batch: Batch, records: [Record]) {
  require records.first() == :header(batch.header), has_just(batch, records)
  claim batch.is_stated_by(records.map(record => record.entry()))
}
