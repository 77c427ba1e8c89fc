"""Translates Python source into the tree that syntax.stet declares. The source is never run."""
import ast
import importlib.util
import symtable
import sys
import warnings
from contextlib import contextmanager
from dataclasses import dataclass, field

from stet import (Action, Argument, Exit, Expression, Function, Handler, InvalidPython, Kind,
                  Module, Parameter, Passing, Role, Setting, Statement)

MODULE_SCOPE = 0
CUT_DEPTH = 16  # See `deep_blocks` in syntax.stet.
UNKNOWN = Expression.other([])

OPERATORS = {
    ast.Add: "+", ast.Sub: "-", ast.Mult: "*", ast.Div: "/", ast.FloorDiv: "//", ast.Mod: "%",
    ast.Pow: "**", ast.LShift: "<<", ast.RShift: ">>", ast.BitOr: "|", ast.BitXor: "^",
    ast.BitAnd: "&", ast.MatMult: "@", ast.Eq: "==", ast.NotEq: "!=", ast.Is: "==",
    ast.IsNot: "!=", ast.Lt: "<", ast.LtE: "<=", ast.Gt: ">", ast.GtE: ">=", ast.In: "in",
    ast.NotIn: "not in",
}
ADDING_METHODS = {"add", "append", "appendleft", "extend", "insert", "put", "put_nowait",
                  "setdefault"}
DISPLAYS = {ast.List: Kind.list, ast.Set: Kind.set, ast.Tuple: Kind.tuple}
ROLES = {"staticmethod": Role.static_method, "classmethod": Role.class_method,
         "property": Role.property}

# A method with one of these decorators is kept under a name such as `volume#setter`.
HIDDEN_METHODS = {"cached_property", "setter"}

# Any other decorator may keep the function and call it later, as `@window.event` does.
INERT_DECORATORS = {*ROLES, *HIDDEN_METHODS, "abstractmethod", "cache", "contextmanager", "jit",
                    "lru_cache", "njit", "overload", "override", "wraps"}

# Each level of the source takes several calls to translate.
sys.setrecursionlimit(10_000)


def parse(source):
    try:
        text, tree, table = read(source)
        translator = Translator(table)
        return Module(translator.block(tree.body), translator.functions, text.split("\n"),
                      outside_imports(tree), translator.loops_with_yield, set_by_functions(table),
                      mentioned(tree), translator.deep_blocks, translator.deep_expressions)
    except (RecursionError, MemoryError):
        raise InvalidPython(None, "it's nested too deeply") from None


def read(source):
    try:
        text = importlib.util.decode_source(source)
        with warnings.catch_warnings(action="ignore"):
            compile(text, "program", "exec")  # Only this refuses a stray `return` or `yield`.
            return text, ast.parse(text), symtable.symtable(text, "program", "exec")
    except SyntaxError as error:
        raise InvalidPython(error.lineno, error.msg) from None
    except (ValueError, LookupError) as error:  # These come from its encoding.
        raise InvalidPython(None, str(error)) from None


@dataclass
class Scope:
    """Lambdas and comprehensions have no table, since Python's versions disagree about theirs."""
    site: int
    table: symtable.SymbolTable | None = None
    names: dict = field(default_factory=dict)


def tables_below(table):
    for child in table.get_children():
        yield child
        yield from tables_below(child)


def set_by_functions(table):
    return [symbol.get_name() for each in tables_below(table) for symbol in each.get_symbols()
            if symbol.is_declared_global() and symbol.is_assigned()]


def mentioned(tree):
    return sorted({last_name(node) for node in ast.walk(tree)
                   if isinstance(node, (ast.Name, ast.Attribute)) and isinstance(node.ctx, ast.Load)})


def last_name(node):
    """Returns "c" for `c`, `a.b.c` and `a.c(1)`."""
    node = node.func if isinstance(node, ast.Call) else node
    return getattr(node, "attr", None) or getattr(node, "id", None)


def is_generator(node):
    return any(isinstance(child, (ast.Yield, ast.YieldFrom))
               or not isinstance(child, (ast.FunctionDef, ast.AsyncFunctionDef, ast.Lambda))
               and is_generator(child) for child in ast.iter_child_nodes(node))


def outside_imports(tree):
    names = []
    for node in ast.walk(tree):
        if isinstance(node, ast.ImportFrom) and node.module:
            names.append(node.module)
        elif isinstance(node, (ast.Import, ast.ImportFrom)):
            names += [alias.name for alias in node.names]
    return [name for name in names if name.partition(".")[0] not in sys.stdlib_module_names]


def may_add(function):
    return any(isinstance(node, ast.Call) and last_name(node) in ADDING_METHODS
               or isinstance(node, ast.Subscript) and isinstance(node.ctx, ast.Store)
               for node in ast.walk(function))


def settings(function, first_parameter):
    nodes = [*ast.walk(function)]
    outer = {name for node in nodes if isinstance(node, (ast.Global, ast.Nonlocal))
             for name in node.names}
    for node in nodes:
        if not isinstance(getattr(node, "ctx", None), ast.Store):
            continue
        if isinstance(node, ast.Name) and node.id in outer:
            yield Setting(node.id, False)
        elif isinstance(node, ast.Attribute):
            yield Setting(node.attr, getattr(node.value, "id", "") == first_parameter)
        elif isinstance(node, ast.Subscript) and isinstance(node.slice, ast.Constant):
            yield Setting(ascii(node.slice.value).strip("'"), False)


class Translator:
    """A method named for a statement yields Actions, and one for an expression returns it."""

    def __init__(self, table):
        self.functions, self.last_site, self.scopes = [], MODULE_SCOPE, []
        self.loops_with_yield = []
        self.depth, self.deep_blocks, self.deep_expressions = 0, [], []
        self.tables = {(each.get_name(), each.get_lineno()): each for each in tables_below(table)}
        self.globals = {
            symbol.get_name() for each in [table, *tables_below(table)]
            for symbol in each.get_symbols()
            if (symbol.is_assigned() or symbol.is_imported())
            and (each is table or symbol.is_declared_global())}

    def site(self):
        self.last_site += 1
        return self.last_site

    def loop_site(self, node):
        site = self.site()
        if self.scopes and is_generator(node):
            self.loops_with_yield.append(site)
        return site

    @contextmanager
    def inside(self, scope):
        self.scopes.append(scope)
        yield scope.site
        self.scopes.pop()

    def scope_of(self, node):
        return Scope(self.site(), self.tables[node.name, node.lineno])

    def mangled(self, name):
        """In a class C, symtable lists `__a` as `_C__a`."""
        if name.startswith("__") and not name.endswith("__"):
            for scope in reversed(self.scopes):
                if isinstance(scope.table, symtable.Class):
                    return f"_{scope.table.get_name().lstrip('_')}{name}"
        return name

    def variable(self, name):
        listed = self.mangled(name)
        for scope in reversed(self.scopes):
            if name in scope.names:
                return Expression.variable(scope.site, scope.names[name])
            if scope.table is None or listed not in scope.table.get_identifiers():
                continue
            if isinstance(scope.table, symtable.Class) and scope is not self.scopes[-1]:
                continue
            symbol = scope.table.lookup(listed)
            if symbol.is_declared_global():
                break
            if symbol.is_local():
                return Expression.variable(scope.site, name)
        if name in self.globals:
            return Expression.variable(MODULE_SCOPE, name)
        return Expression.unbound(name)

    def block(self, nodes):
        self.depth += 1
        block = [Statement(node.lineno, action) for node in nodes
                 for action in getattr(self, type(node).__name__, self.other_statement)(node)]
        self.depth -= 1
        return self.cut_block(block, self.depth)

    def cut_block(self, block, depth):
        """Sets a block aside if it's nested at one of the depths where the tree is cut."""
        if not block or (depth + 1) % CUT_DEPTH:
            return block
        self.deep_blocks.append(block)
        return [Statement(block[0].line, Action.continued(len(self.deep_blocks) - 1))]

    def expression(self, node):
        if node is None:
            return Expression.nothing
        self.depth += 1
        expression = getattr(self, type(node).__name__, self.other_expression)(node)
        self.depth -= 1
        is_target = isinstance(getattr(node, "ctx", None), (ast.Store, ast.Del))
        if is_target or (self.depth + 1) % CUT_DEPTH:
            return expression
        self.deep_expressions.append(expression)
        return Expression.continued(len(self.deep_expressions) - 1)

    def other_statement(self, _):
        return []

    def other_expression(self, node):
        return Expression.other([self.expression(child) for child in ast.iter_child_nodes(node)
                                 if isinstance(child, ast.expr)])

    # Statements

    def Expr(self, node):
        if isinstance(node.value, ast.YieldFrom):
            item = self.hidden_variable("item")
            body = [Statement(node.lineno, Action.evaluate(Expression.yielded(item)))]
            yield Action.loop_over(self.loop_site(node), item, self.expression(node.value.value),
                                   body)
        else:
            yield Action.evaluate(self.expression(node.value))

    def Assign(self, node):
        yield Action.assign([*map(self.expression, node.targets)], self.expression(node.value))

    def AnnAssign(self, node):
        if node.value:
            yield Action.assign([self.expression(node.target)], self.expression(node.value))

    def AugAssign(self, node):
        yield Action.update(self.site(), self.expression(node.target), OPERATORS[type(node.op)],
                            self.expression(node.value))

    def Delete(self, node):
        for target in node.targets:
            yield Action.delete(self.expression(target))

    def Assert(self, node):
        yield Action.assert_(self.expression(node.test))

    def If(self, node):
        yield Action.choose(self.expression(node.test), self.block(node.body),
                            self.block(node.orelse))

    def While(self, node):
        yield Action.loop_while(self.loop_site(node), self.expression(node.test),
                                self.block(node.body))
        yield from self.loop_else(node)

    def For(self, node):
        yield Action.loop_over(self.loop_site(node), self.expression(node.target),
                               self.expression(node.iter), self.block(node.body))
        yield from self.loop_else(node)

    def loop_else(self, node):
        if node.orelse:
            yield Action.choose(UNKNOWN, self.block(node.orelse), [])

    def With(self, node):
        managers = [self.hidden_variable("with") for _ in node.items]
        for manager, item in zip(managers, node.items):
            targets = [self.expression(item.optional_vars)] if item.optional_vars else []
            made = self.expression(item.context_expr)
            yield Action.enter(self.site(), made, targets, manager)
        handlers = [Handler([*map(self.expression, getattr(item.context_expr, "args", []))], [])
                    for item in node.items if last_name(item.context_expr) == "suppress"]
        yield Action.managed(self.site(), managers, self.block(node.body), handlers)

    def Try(self, node):
        # An interruption is how a person stops the program, and isn't part of its normal running.
        handlers = [self.handler(handler) for handler in node.handlers
                    if last_name(handler.type) not in ("KeyboardInterrupt", "SystemExit")]
        if any(isinstance(each, (ast.Return, ast.Continue)) for each in node.finalbody):
            handlers.append(Handler([Expression.unbound("BaseException")], []))
        body = self.block(node.body)
        if node.orelse:
            body += [Statement(node.lineno, Action.stop_catching), *self.block(node.orelse)]
        yield Action.attempt(body, handlers, self.block(node.finalbody))

    def handler(self, node):
        caught = self.expression(node.type) if node.type else Expression.unbound("BaseException")
        return Handler([caught], self.block(node.body))

    def Match(self, node):
        """Becomes a chain of `if` and `else`, which is built from the last case back."""
        rest = []

        # Each case goes in the `else` of the one before, so its position is its depth in the chain.
        # `block` doesn't see that nesting, so a long chain is cut here.
        for depth, case in reversed([*enumerate(node.cases)]):
            captures = [self.variable(part.name) for part in ast.walk(case.pattern)
                        if getattr(part, "name", None)]
            body = [Statement(case.pattern.lineno, Action.assign(captures, UNKNOWN)),
                    *self.block(case.body)]
            if isinstance(case.pattern, ast.MatchAs) and not (case.pattern.pattern or case.guard):
                rest = body
                continue
            test = Expression.both(UNKNOWN, self.expression(case.guard)) if case.guard else UNKNOWN
            choice = Action.choose(test, body, self.cut_block(rest, depth))
            rest = [Statement(case.pattern.lineno, choice)]
        yield Action.evaluate(self.expression(node.subject))

        # Only actions can be yielded, but the chain is a block whose statements have their own lines.
        # A `try` with no handlers and no cleanup is the action that just runs a block.
        yield Action.attempt(rest, [], [])

    def Return(self, node):
        yield Action.leave(Exit.end_call, self.expression(node.value))

    def Raise(self, node):
        quits = last_name(node.exc) == "SystemExit"
        yield Action.leave(Exit.quit if quits else Exit.raise_, self.expression(node.exc))

    def Break(self, _):
        yield Action.leave(Exit.end_loop, Expression.nothing)

    def Continue(self, _):
        yield Action.leave(Exit.next_round, Expression.nothing)

    def Import(self, node):
        for alias in node.names:
            name = alias.name if alias.asname else alias.name.partition(".")[0]
            yield Action.assign([self.variable(alias.asname or name)], Expression.imported(name))

    def ImportFrom(self, node):
        for alias in node.names:
            if alias.name == "*":
                yield Action.import_all(node.module or "")
                continue
            value = Expression.imported(node.module or alias.name)
            if node.module:
                value = Expression.attribute(self.site(), value, alias.name)
            yield Action.assign([self.variable(alias.asname or alias.name)], value)

    def FunctionDef(self, node):
        decorators = [*map(last_name, node.decorator_list)]
        if "deleter" in decorators:
            return
        with self.inside(self.scope_of(node)) as scope:
            body = self.block(node.body)
        if is_generator(node):
            # A `with` runs its generator to the end.
            is_finished = "contextmanager" in decorators or "asynccontextmanager" in decorators
            items = (Expression.build(self.site(), Kind.list, body) if is_finished
                     else Expression.generator(self.site(), body))
            body = [Statement(node.lineno, Action.leave(Exit.end_call, items))]
        role = next((ROLES[name] for name in decorators if name in ROLES), Role.plain)
        function = self.function(node, scope, role, body)
        for decorator in reversed(node.decorator_list):
            if last_name(decorator) not in INERT_DECORATORS:
                function = Expression.decorated(self.site(), self.expression(decorator), function)
        target = self.variable(node.name)
        for mark in HIDDEN_METHODS.intersection(decorators):
            target = Expression.variable(self.current_scope(), f"{node.name}#{mark}")
        yield Action.assign([target], function)

    def function(self, node, scope, role, body):
        name, signature = getattr(node, "name", "lambda"), node.args
        positional, named = signature.posonlyargs + signature.args, signature.kwonlyargs
        groups = [(positional, Passing.by_position), (named, Passing.by_name),
                  ([signature.vararg], Passing.other_positions),
                  ([signature.kwarg], Passing.other_names)]
        parameters = [Parameter(each.arg, passing)
                      for group, passing in groups for each in group if each]
        pairs = [*zip(reversed(positional), reversed(signature.defaults)),
                 *zip(named, signature.kw_defaults)]
        defaults = [Argument(each.arg, self.expression(value)) for each, value in pairs if value]
        sets = [*settings(node, positional[0].arg if positional else None)]
        self.functions.append(
            Function(scope, name, parameters, role, node.lineno, may_add(node), sets, body))
        return Expression.function(len(self.functions) - 1, defaults)

    def ClassDef(self, node):
        bases = [*map(self.expression, node.bases)]
        is_named_tuple = "NamedTuple" in map(last_name, node.bases)
        with self.inside(self.scope_of(node)) as scope:
            body = self.block(node.body)
            if "dataclass" in map(last_name, node.decorator_list) or is_named_tuple:
                body.insert(0, self.dataclass_init(node))
        yield Action.assign([self.variable(node.name)], Expression.class_(scope, bases, body))

    def dataclass_init(self, node):
        """Writes out the `__init__` that a dataclass is given."""
        scope = self.site()
        this = Expression.variable(scope, "self")
        parameters, body = [Parameter("self", Passing.by_position)], []
        for each in node.body:
            if not isinstance(each, ast.AnnAssign) or "ClassVar" in ast.unparse(each.annotation):
                continue
            name, default = ast.unparse(each.target), each.value
            if isinstance(default, ast.Call) and last_name(default) == "field":
                options = {option.arg: option.value for option in default.keywords}
                factory = options.get("default_factory")
                default = ast.Call(factory, [], []) if factory else options.get("default")
            value = Expression.variable(scope, name)
            if default:
                value = Expression.choice(UNKNOWN, value, self.expression(default))
            parameters.append(Parameter(name, Passing.by_position))
            target = Expression.attribute(self.site(), this, name)
            body.append(Statement(each.lineno, Action.assign([target], value)))
        after = self.call(Expression.attribute(self.site(), this, "__post_init__"))
        body.append(Statement(node.lineno, Action.evaluate(after)))
        self.functions.append(
            Function(scope, "__init__", parameters, Role.plain, node.lineno, False, [], body))
        return Statement(node.lineno, Action.assign(
            [Expression.variable(self.current_scope(), "__init__")],
            Expression.function(len(self.functions) - 1, [])))

    def call(self, callee, *arguments):
        return Expression.call(self.site(), callee, [Argument(None, each) for each in arguments])

    AsyncFor, AsyncWith, TryStar, AsyncFunctionDef = For, With, Try, FunctionDef

    # Expressions

    def Name(self, node):
        return self.variable(node.id)

    def Constant(self, node):
        if node.value is None:
            return Expression.nothing
        if isinstance(node.value, (int, float)) and abs(node.value) <= sys.float_info.max:
            return Expression.number(float(node.value))
        if isinstance(node.value, (str, bytes)):
            return Expression.text(repr(node.value).removeprefix("b")[1:-1])
        return Expression.format([])

    def Attribute(self, node):
        return Expression.attribute(self.site(), self.expression(node.value), node.attr)

    def Subscript(self, node):
        subject, key = self.expression(node.value), node.slice
        if not isinstance(key, ast.Slice):
            return Expression.index(self.site(), subject, self.expression(key))
        has_step = key.step is not None and ast.unparse(key.step) not in ("1", "-1")
        return Expression.slice(self.site(), subject, self.expression(key.lower),
                                self.expression(key.upper), has_step)

    def Call(self, node):
        arguments = [Argument("*", self.expression(each.value)) if isinstance(each, ast.Starred)
                     else Argument(None, self.expression(each)) for each in node.args]
        arguments += [Argument(each.arg or "**", self.expression(each.value))
                      for each in node.keywords]
        return Expression.call(self.site(), self.expression(node.func), arguments)

    def BinOp(self, node):
        return Expression.operation(self.site(), OPERATORS[type(node.op)],
                                    self.expression(node.left), self.expression(node.right))

    def UnaryOp(self, node):
        operand = self.expression(node.operand)
        if isinstance(node.op, ast.Not):
            return Expression.negation(operand)
        if isinstance(node.op, ast.UAdd):
            return operand
        origin = 0.0 if isinstance(node.op, ast.USub) else -1.0
        return Expression.operation(self.site(), "-", Expression.number(origin), operand)

    def BoolOp(self, node):
        join = Expression.both if isinstance(node.op, ast.And) else Expression.either
        return self.joined(join, [*map(self.expression, node.values)])

    def Compare(self, node):
        operands = [*map(self.expression, [node.left, *node.comparators])]
        return self.joined(Expression.both, [
            Expression.comparison(OPERATORS[type(operator)], left, right)
            for operator, left, right in zip(node.ops, operands, operands[1:])])

    def joined(self, join, parts):
        half = len(parts) // 2
        if half == 0:
            return parts[0]
        return join(self.joined(join, parts[:half]), self.joined(join, parts[half:]))

    def IfExp(self, node):
        return Expression.choice(*map(self.expression, [node.test, node.body, node.orelse]))

    def NamedExpr(self, node):
        return Expression.bind(self.expression(node.target), self.expression(node.value))

    def Yield(self, node):
        return Expression.yielded(self.expression(node.value))

    def YieldFrom(self, node):
        return Expression.yielded(Expression.other([self.expression(node.value)]))

    def Await(self, node):
        return self.expression(node.value)

    def JoinedStr(self, node):
        return Expression.format([*map(self.expression, node.values)])

    def FormattedValue(self, node):
        """Writes `{a:b}` as `format(a, b)`."""
        value, spec = self.expression(node.value), node.format_spec
        if not spec or not spec.values:
            return value
        spec = spec.values[0] if len(spec.values) == 1 else spec
        return self.call(Expression.unbound("format"), value, self.expression(spec))

    def Lambda(self, node):
        names = {each.arg: each.arg for each in ast.iter_child_nodes(node.args)
                 if isinstance(each, ast.arg)}
        with self.inside(Scope(self.site(), names=names)) as scope:
            body = [Statement(node.lineno, Action.leave(Exit.end_call, self.expression(node.body)))]
        return self.function(node, scope, Role.plain, body)

    def Tuple(self, node):
        if any(isinstance(each, ast.Starred) for each in node.elts):
            return self.List(node)
        return Expression.tuple(self.site(), [*map(self.expression, node.elts)])

    def List(self, node):
        if isinstance(getattr(node, "ctx", None), ast.Store):
            return Expression.tuple(self.site(), [
                self.expression(each.value if isinstance(each, ast.Starred) else each)
                for each in node.elts])
        return Expression.build(self.site(), DISPLAYS[type(node)], [
            self.spread(each.value, has_keys=False) if isinstance(each, ast.Starred)
            else self.collect(None, each) for each in node.elts])

    Set = List

    def Dict(self, node):
        return Expression.build(self.site(), Kind.dict, [
            self.collect(key, value) if key else self.spread(value, has_keys=True)
            for key, value in zip(node.keys, node.values)])

    def collect(self, key, value):
        key = self.expression(key) if key else None
        return Statement(value.lineno, Action.collect(key, self.expression(value)))

    def spread(self, node, has_keys):
        """Writes `*a` or `**a` as a loop."""
        source, item = self.expression(node), self.hidden_variable("item")
        target, key = item, None
        if has_keys:
            key = self.hidden_variable("key")
            target = Expression.tuple(self.site(), [key, item])
            source = self.call(Expression.attribute(self.site(), source, "items"))
        body = [Statement(node.lineno, Action.collect(key, item))]
        return Statement(node.lineno, Action.loop_over(self.site(), target, source, body))

    def current_scope(self):
        return self.scopes[-1].site if self.scopes else MODULE_SCOPE

    def hidden_variable(self, name):
        return Expression.variable(self.current_scope(), f"{name}#{self.site()}")

    def ListComp(self, node):
        """Writes a comprehension as loops, whose variables are renamed to keep them apart."""
        first_source = self.expression(node.generators[0].iter)
        names = {part.id: f"{part.id}#{self.site()}" for clause in node.generators
                 for part in ast.walk(clause.target) if isinstance(part, ast.Name)}
        is_dict = isinstance(node, ast.DictComp)
        with self.inside(Scope(self.current_scope(), names=names)):
            body = self.collect(node.key, node.value) if is_dict else self.collect(None, node.elt)
            for clause in reversed(node.generators):
                for test in reversed(clause.ifs):
                    body = Statement(test.lineno, Action.choose(self.expression(test), [body], []))
                source = (first_source if clause is node.generators[0]
                          else self.expression(clause.iter))
                body = Statement(node.lineno, Action.loop_over(
                    self.site(), self.expression(clause.target), source, [body]))
        if isinstance(node, ast.GeneratorExp):
            return Expression.lazy(self.site(), [body])
        kind = Kind.dict if is_dict else Kind.set if isinstance(node, ast.SetComp) else Kind.list
        return Expression.build(self.site(), kind, [body])

    SetComp = DictComp = GeneratorExp = ListComp
