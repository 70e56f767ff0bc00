import stripes { Layout, MessageId, Store }

// Five drives, with stripes of 30 bytes.
pub fn small_store() -> Store { Store.new(Layout { data_columns: 3, column_size: 10 }) }

pub fn text_of(edit store: Store, id: MessageId) -> Text? { (try store.get(id)).utf8_lossy() }
