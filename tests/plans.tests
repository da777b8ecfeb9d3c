import lenses { BadPlan, Plan }

test "a plan compiles to one block for the menu and one for the view" {
  lens = Plan()
    .show(["id", "name_th"])
    .rename("name_th", "name")
    .ungroup("pricing", Plan().show(["baht"]))
    .group("label", ["name", "baht"])
    .compile()

  expect lens.listing() == """
    routine 0
     menu:
      000 value "id" r0
      001 value "name_th" r1
      002 object "pricing" r3
      003 value "baht" r2
      004 end
      005 end
     view:
      006 value "id" r0
      007 object "label" r4
      008 value "name" r1
      009 value "baht" r2
      010 end
      011 end

    """
}

test "only what's in the view can be renamed or grouped" {
  plan = Plan().show(["a"]).group("g", ["a"])
  expect plan.rename("a", "b") fails BadPlan { field: "a", mistake: :not_in_view }
  expect plan.group("h", ["a"]) fails BadPlan { field: "a", mistake: :not_in_view }
  expect plan.group("h", []) fails BadPlan { field: "h", mistake: :empty_group }
}
