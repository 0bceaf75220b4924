// The desk that this browser has saved, and every change that the page makes to it.
import storage
import ./files/sample
import ./rules/queue

live saved = storage.slot("desk", sample.week())

pub live desk = @saved.value
pub live is_unreadable = @saved.is_unreadable
pub live open_cases = queue.entries(@desk, :open)
pub live decided_cases = queue.entries(@desk, :decided)
