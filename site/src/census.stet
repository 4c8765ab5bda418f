// The figures that the page shows about the foam.
import ./foam/foam { Foam }
import ./looks { fewest_sides, most_sides }

pub data Class { key sides: Int, bubbles: Size }
pub data Census { classes: List<Class>, blown: Int, held: Int, escaped: Int }

pub fn Census.of(foam: Foam) -> Census {
  // The air that's in the foam is added up afresh, and the three figures still always balance.
  claim result.held + result.escaped == result.blown
  claim result.held == foam.air.amounts.sum() and result.escaped == foam.air.escaped

  counts = foam.bubbles().map(bubble => foam.survey.sides[bubble].clamp(fewest_sides, most_sides))
  var classes = List<Class>()
  for sides in fewest_sides..=most_sides {
    classes.push(Class { sides, bubbles: counts.count(count => count == sides) })
  }

  Census { classes, blown: foam.air.blown, held: foam.air.total(), escaped: foam.air.escaped }
}

pub fn Census.bubbles(self) -> Int { @classes.sum(class => class.bubbles) }
