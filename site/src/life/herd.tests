pub fn with_plan(plan: Plan, site: Vec2) -> Herd { Herd { id: 0, plan, site } }
