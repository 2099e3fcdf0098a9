// The recipes that the bank is generated from. A capital letter is a slot, and is filled the same
// way wherever it appears in a recipe. Every filling is tried for the slots listed here, while A, B
// and C get different random coefficients, and N a random exponent.

const common_functions: List<Str> = ["sin", "cos", "tan", "e^", "ln", "sqrt"]
const waves_and_growth: List<Str> = ["sin", "cos", "e^"]
const simple_insides: List<Str> = ["2x", "3x", "x^2", "x^3", "x^2+1", "Ax+B"]
const binomials: List<Str> = ["x+1", "x-1", "x+A", "Bx-C", "x^2+1", "x^2-1", "x^3+B", "1-x"]

const insides: List<Str> = simple_insides + [
  "4x", "5x", "x/2", "pi x", "x+1", "2x+1", "Ax-B", "1-x", "Ax^2", "x^4", "Ax^3", "x^2-1", "1-x^2",
  "x^2+A", "A-x^2", "Ax^2+B", "x^2+x", "x^2+Ax", "x^2+Ax+B", "x^3+A", "x^3-Ax", "1/x",
]

pub const slots: List<(Str, List<Str>)> = [
  ("F", common_functions),
  ("G", common_functions),
  ("S", waves_and_growth),
  ("T", waves_and_growth),
  ("R", ["sec", "csc", "cot", "arcsin", "arccos", "arctan", "A^"]),
  ("M", ["x", "x^2", "x^3", "Ax", "Ax^2"]),
  ("P", binomials),
  ("Q", binomials),
  ("U", insides),
  ("V", simple_insides),
]

// These have few slots, but are the staples of a course, so each is drawn several times.
pub const staples: List<Str> = [
  "x^A", "Ax^N", "x^-A", "Ax^-N", "1/x^A", "A/x", "A/x^N", "x^N/A", "x^(A/B)", "A sqrt(x)",
  "A/sqrt(x)",
  "Ax+B", "x^N+A", "x^N-A", "Ax^N+B", "A-Bx^N", "x^A+x^B", "x^A-x", "x^N-Ax", "Ax^N+Bx",
  "x^2+Ax+B", "x^2-Ax+B", "Ax^2+Bx+C", "Ax^2-Bx+C", "Ax^2+Bx-C", "x^3+Ax^2+B", "Ax^3-Bx+C",
  "Ax^4-Bx^2+Cx", "x^3-Ax^2+Bx-C", "x^3+Ax^2-Bx+C", "x^N+A/x", "Ax^N-B sqrt(x)",
  "A sin(x)+B cos(x)", "A sin(x)-B cos(x)", "A^x+x^A", "(Ax+B)^C", "(Ax-B)^C", "(x^2+1)^A",
  "(2x+1)^A",
  "(Ax^2+Bx)^N", "(Ax^2-Bx+C)^N", "(Ax+B)/(Cx+1)", "(x+A)/(x-A)", "e^(Ax)+e^(-Ax)", "Ae^(-Bx)",
  "(Ax^2+B)^C", "A(Bx-C)^N", "sqrt(A-x^2)", "sqrt(Ax+B)", "ln(Ax^2+B)", "Ae^(Bx+C)", "arctan(Ax)",
  "(x^2+Ax)/(x-B)", "(x^2+A)(x^3-Bx)", "x^5-Ax^4+Bx^2-x+C",
]

pub const recipes: List<Str> = [
  // One layer.
  "x^2", "x^3", "1/x", "2^x",
  "F(x)", "R(x)", "A F(x)", "B R(x)", "F(x)/A", "M+F(x)", "M-F(x)", "M+R(x)", "F(x)+G(x)",
  "A F(x)-B G(x)",
  "M F(x)", "M R(x)", "(P)F(x)", "(P)(Q)", "F(x)G(x)", "F(x)R(x)", "x S(x)T(x)", "x F(x)-x",
  "x S(x)+T(x)",
  "F(x)/(M)", "M/F(x)", "R(x)/x", "M/(P)", "A/(P)", "1/(P)", "(P)/(Q)", "F(x)/(P)", "F(x)/G(x)",
  "F(x)/(1+G(x))", "(1-F(x))/(1+F(x))", "x^x", "x^(Ax)", "x^(1/x)", "(x+A)^x",

  // Two layers.
  "F(U)", "(U)^N", "A F(V)", "F(G(x))", "F(1+G(x))", "F(x+S(x))", "x^F(x)", "(F(x))^x",
  "R(2x)", "R(Bx)", "R(x/B)", "R(x^2)", "R(x^3)", "R(sqrt(x))", "R(1/x)", "R(e^x)", "R(ln(x))",
  "(F(x))^2", "(F(x))^3", "A(F(x))^N", "(R(x))^2", "(A+F(x))^N", "(x+F(x))^N", "(S(x))^2 T(x)",
  "x F(V)", "x^2 F(V)", "Ax S(V)", "(V)F(V)", "x R(x^2)", "S(x)F(V)", "S(V)T(V)", "S(Ax)T(Bx)",
  "F(V)+Ax", "x^3-S(V)", "V+F(V)", "S(V)+T(V)", "A S(Bx)-T(Cx)", "F(V)/x", "x/F(V)", "S(V)/(V)",
  "M(P)^N", "M sqrt(P)", "A/(P)^N", "1/sqrt(P)", "x/sqrt(P)", "x/(P)^2", "(P)^2(Q)^3",
  "((P)/(x+2))^N",
  "F(x/(x+1))", "F((x+1)/(x-1))", "F(x S(x))", "S(Ax)/(1+S(Ax))", "ln(sec(x)+tan(x))",
  "e^-x", "e^(-2x)", "e^(-x^2)", "e^(-x^2/2)", "M e^-x", "M e^(-x^2)", "e^-x S(Ax)", "e^x+e^-x",
  "(e^x-e^-x)/2", "(e^x-e^-x)/(e^x+e^-x)", "1/(1+e^-x)",

  // Three layers and four.
  "F(S(V))", "(F(V))^2", "(S(V))^3", "F((S(x))^2)", "F(sqrt(P))", "S((P)^2)", "F(1+S(Ax))",
  "F(S(T(x)))",
  "F(1+(S(x))^2)", "x(S(Ax))^2", "(1+S(V))^N", "ln(x+sqrt(x^2+1))", "ln(ln(ln(x)))",
  "F((S(Ax))^2)", "F((S(x^2))^3)", "(S(T(x^2)))^2", "S(sqrt(1+T(Ax)))", "(S(sqrt(x^2+A)))^2",
]
