// The glazes that go well together.
import ../rules/piece { Glaze }
import ./cutting { Role }

// Each role has a usual glaze and a second one. Roles that touch never share either.
pub data Scheme { grounds: [Glaze; 2], figures: [Glaze; 2], hearts: [Glaze; 2] }

fn scheme(grounds: [Glaze; 2], figures: [Glaze; 2], hearts: [Glaze; 2]) -> Scheme {
  Scheme { grounds, figures, hearts }
}

pub const schemes: List<Scheme> = [
  scheme([:ivory, :charcoal], [:cobalt, :turquoise], [:saffron, :terracotta]),
  scheme([:ivory, :turquoise], [:emerald, :saffron], [:charcoal, :terracotta]),
  scheme([:ivory, :emerald], [:cobalt, :terracotta], [:saffron, :turquoise]),
  scheme([:cobalt, :terracotta], [:ivory, :turquoise], [:saffron, :emerald]),
  scheme([:charcoal, :emerald], [:ivory, :turquoise], [:saffron, :terracotta]),
  scheme([:emerald, :turquoise], [:ivory, :saffron], [:terracotta, :charcoal]),
  scheme([:charcoal, :turquoise], [:saffron, :emerald], [:ivory, :terracotta]),
]

pub fn Scheme.glazes_for(self, role: Role) -> [Glaze; 2] {
  match role {
    :ring(0) => @figures
    :heart => @hearts
    :ground | :ring(_) => @grounds
  }
}
