// A value that can't be copied and has a cleanup, so that a test can see when it's dropped.

pub port Files {
  close(id: Int)
}

pub unique type Attachment { pub readonly id: Int } cleanup Files.close(id)

pub fn Attachment.new(id: Int) -> Attachment { Attachment { id } }

// The ids of the attachments that have been dropped, in order.
pub fn closed_files() -> List<Int> { Files.close.calls.map(call => call.args.id) }
