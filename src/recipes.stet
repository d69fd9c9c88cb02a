// The stacks that the designer already has, read from a file and checked against the brief.
import json { Node }
import ./brief { Brief, Name, Nanometers, name_key, nanometers }
import ./stack { Layer, Stack, is_supplied }

pub data Recipe { name: Name, stack: Stack, is_fixed: List<Bool> }
  where is_fixed.size == stack.layers.size

pub data InvalidStacks { message: Text }

spec fn is_allowed(brief: Brief, recipe: Recipe) -> Bool {
  1 <= recipe.stack.layers.size <= brief.max_layers
    and every layer in recipe.stack.layers { is_supplied(brief, layer) }
}

pub fn parse(source: [u8], brief: Brief) -> List<Recipe> {
  claim if succeeds {
    result.size > 0 and every recipe in result { is_allowed(brief, recipe) }
  }

  // A repeated field is refused later, when it's known which stack has it.
  document = json.parse_with(source, json.Options { allow_duplicates: true }) catch e {
    fail InvalidStacks { message: "{e}" }
  }

  nodes = document.root().as_list() else fail InvalidStacks { message: "must be a list of stacks" }
  var recipes = List<Recipe>(), names = Set<Text>()
  for node in nodes {
    place = "stack \"{node.at("name").decode<Name>()}\"" catch _ { "stack {recipes.size + 1}" }
    recipe = recipe_of(node, place, brief) catch json.Error(e) { fail misread(node, place, e) }
    name = name_key(recipe.name)
    if names.has(name) {
      fail InvalidStacks { message: "two stacks are named {name}" }
    }

    names.add(name)
    recipes.push(recipe)
  }

  if recipes.is_empty() {
    fail InvalidStacks { message: "the list of stacks is empty" }
  }

  recipes
}

fn recipe_of(node: Node, place: Str, brief: Brief) -> Recipe {
  claim if succeeds { is_allowed(brief, result) }

  node.deny_unknown_names(["name", "layers"])
  name = node.at("name").decode<Name>()
  var layers = List<Layer>(), is_fixed = List<Bool>()
  for item in node.at("layers").items() {
    at = "{place}, layer {layers.size + 1}"
    if layers.size == brief.max_layers { fail invalid(at, "max_layers is {brief.max_layers}") }

    (layer, fixed) = layer_of(item, at, brief) catch json.Error(e) { fail misread(item, at, e) }
    if layers.last() is some(outer) and outer.material.name == layer.material.name {
      fail invalid(at, "is {layer.material.name}, and so is its neighbor, layer {layers.size}")
    }

    layers.push(layer)
    is_fixed.push(fixed)
  }

  if node.has_duplicate_names() { fail invalid(place, "has a field twice") }
  if layers.is_empty() { fail invalid(place, "has no layers") }

  Recipe { name, stack: Stack.of(layers) else panic("the neighbors differ"), is_fixed }
}

// Returns the layer, and whether it's fixed.
fn layer_of(node: Node, place: Str, brief: Brief) -> (Layer, Bool) {
  claim if succeeds { is_supplied(brief, result.0) }

  node.deny_unknown_names(["material", "nm", "fixed"])
  if node.has_duplicate_names() { fail invalid(place, "has a field twice") }

  is_fixed = node.get("fixed") is some(fixed) and fixed.decode<Bool>()
  name = name_key(node.at("material").decode<Name>())
  material = brief.materials.first_where(each => name_key(each.name) == name)
    else fail invalid(place, "the brief has no material named {name}")

  // A number with too many digits to be Nanometers still has a nearest thickness.
  rough_nm = node.at("nm").float()
  nm = node.at("nm").as_written()
  if Nanometers.read(nm) is some(exact) and Layer.exactly(material, exact) is some(layer) {
    return (layer, is_fixed)
  }

  allowed = "steps of {nanometers(material.step_nm)}, "
    + "from {nanometers(material.min_nm)} to {nanometers(material.max_nm)}"
  nearest = nanometers(stack.nearest_thickness(material, rough_nm))
  fail invalid(place, "{name} can't be {nm} nm ({allowed}). The nearest allowed is {nearest}")
}

// The error's path counts stacks and layers from 0, so only the part below the node is shown.
fn misread(node: Node, place: Str, e: json.Error) -> InvalidStacks {
  field = e.path.trim_prefix(node.error("").path).trim_prefix(".")
  invalid(place, if field.is_empty() { "{e.reason}" } else { "\"{field}\" {e.reason}" })
}

fn invalid(place: Str, problem: Str) -> InvalidStacks {
  InvalidStacks { message: "{place}: {problem}" }
}
