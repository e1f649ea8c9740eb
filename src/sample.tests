import ./proofreading

expect proofreading.remarks(written()).is_empty()
expect bulletins().all(it => it.content.wire.time is not none)
