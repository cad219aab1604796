import ../rules/blueprints
import ../rules/jobs { Job }
import ../rules/samples { plan_of }

test "every belt has a tag beside it, and no two tags overlap" {
  job = each(Job.all)
  plan = plan_of(job, blueprints.first_layout(job))
  tags = place(plan)
  expect tags.map(tag => tag.belt) == plan.routes.map(route => route.belt)
  for k, tag in tags {
    expect plan.routes[k].open_cells().any(cell => (center(cell) - tag.at).length() < 1.1)
    for other in tags[..k] {
      expect (other.at.x - tag.at.x).abs() > 1.3 or (other.at.y - tag.at.y).abs() > 0.8
    }
  }
}
