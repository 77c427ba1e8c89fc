// What expressions evaluate to.
part of walk

fn Walker.evaluate(edit self, expression: Expression) -> Value {
  match expression {
    :variable(scope, name) => @load(@frame_of(scope), name)
    :nothing => Value { scalar: :nothing }
    :number(number) => Value { scalar: :number(number) }
    :text(text) => Value { scalar: :text(text) }
    :call(_, :attribute(receiver, name), arguments) => {
      targets = @evaluate(receiver).refs
      @call_list_method(targets, name, arguments.map(argument => @evaluate(argument.value)))
    }
    :build(site, kind, body) => @build(site, kind, body)
    :continued(position) => @evaluate(@sources[@line.file].tree.deep_expressions[position])
    else => Value {}
  }
}
