// The standard queues, which are lists with other names for their methods.
part of walk

// These stand for asyncio's exceptions too.
const queue_empty = "queue.Empty"
const queue_full = "queue.Full"

fn Walker.is_queue(self, ref: Ref) -> Bool { @form(ref) == :collection(:queue) }

// A `maxsize` of 0 or less is no limit. One from outside is taken to be a limit, as a `maxlen` is.
fn Walker.limit_queue(edit self, made: Ref, call: Call) {
  limit = call.arguments.first() else call.keywords.get("maxsize") else return
  if not limit.may_be_none and not limit.extent().is_known_to_reach(0.0) {
    @heap.mark_capped(made.id)
  }
}

// Returns none unless it's one of a queue's own methods.
fn Walker.call_queue_method(edit self, receiver: Value, name: Str, call: Call) -> Value? {
  queues = receiver.reached()
  if not queues.any(ref => @is_queue(ref)) { return none }
  match name {
    "put" | "put_nowait" => {
      is_capped = queues.any(ref => @heap.objects[ref.id].is_capped)
      if is_capped and (name != "put" or call.arguments.size + call.keywords.size > 1) {
        @may_raise([queue_full])
      }

      item = call.arguments.first() else call.keywords.get("item") else Value {}
      @call_method(receiver, "append", Call { site: call.site, arguments: [item] })
    }
    "get" | "get_nowait" => {
      if name != "get" or call.arguments.size + call.keywords.size > 0 {
        @needs_items(queues, 1, queue_empty)
        for edit guard in @pass.guards { guard.is_for_queue = true }
      }

      @change(:remove, queues)
      @get_item(receiver, Value {})
    }
    "qsize" => Value { scalar: :size_of(queues, whole_size) }
    "empty" => Value { scalar: :test(:negated(:is_large(queues))) }
    "full" | "task_done" | "join" => Value {}
    else => none
  }
}
