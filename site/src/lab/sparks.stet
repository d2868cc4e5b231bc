// Short-lived marks, for things that happen too quickly to see.
import shading { Vec2 }
import ../rules/grid { Site }

const lifetime_steps: F32 = 30

pub type Cause = caught | collided | placed

// `age` runs from 0 to 1.
pub data Spark { at: Vec2, cause: Cause, age: F32 = 0 }

pub fn Spark.new(site: Site, cause: Cause) -> Spark { Spark { at: grid.place(site), cause } }

pub fn fade(edit sparks: List<Spark>) {
  for edit spark in sparks { spark.age += 1 / lifetime_steps }
  sparks.retain(spark => spark.age < 1)
}
