// The charts that the runs are made on.

pub const manaus: Str = embed "../../examples/manaus.chart"

// A straight river with three landings.
pub const solimoes = """
  channel Solimões
  width 1000
  point 0 0
  point 0 1
  landing 0 0.0505 Anori
  landing 0 0.301 Codajás
  landing 0 0.603 Coari
  """

// A straight river that's wide enough to take a while to cross.
pub const amazonas = """
  channel Amazonas
  width 3000
  point 0 0
  point 0 1
  landing 0.013 0.4225 Itacoatiara
  """

// Paraná leaves Amazonas at so sharp an angle that they share kilometers of water.
pub const sharp_fork = """
  channel Amazonas
  width 3000
  point 0 0
  point 0 1
  landing 0.013 0.581 Itacoatiara
  channel Paraná
  width 400
  flows-into Amazonas
  point 0 0.2
  point 0.054 0.4
  landing 0.0486 0.382 Silves
  """

// Negro and Solimões share kilometers of water before they meet.
pub const sharp_confluence = """
  channel Amazonas
  width 3000
  point 0 0
  point 0 0.2
  channel Negro
  width 3000
  flows-into Amazonas
  point 0 0.2
  point 0.053 0.5
  landing 0.0371 0.4 Manaus
  channel Solimões
  width 2500
  flows-into Amazonas
  point 0 0.2
  point -0.053 0.5
  landing -0.0477 0.461 Iranduba
  """

// Furo takes 2 km to cross the foot of a bend of 24 km.
pub const bend_and_cut_off = """
  channel Rio
  width 300
  point 0 0
  point 0 0.197850
  point 0.098925 0.197850
  point 0.098925 0.215837
  point 0 0.215837
  point 0 0.989252
  landing 0.098925 0.206844 Volta
  landing 0 0.800395 Tefé
  channel Furo
  width 100
  flows-into Rio
  flows-from Rio
  point 0 0.197850
  point 0 0.215837
  """

// A river with an island and two tributaries. Lago isn't connected to anything.
pub const basin = """
  channel Amazonas
  km 1000
  point 0 0
  point 0 0.503619
  landing 0.001799 0.098925 Itacoatiara
  landing 0.001799 0.161878 Novo Remanso
  landing -0.001799 0.25181 Santa Rosa
  landing 0.001799 0.422681 Jatuarana
  channel Paraná
  width 200
  flows-into Amazonas
  flows-from Amazonas
  point 0 0.19785
  point 0.098925 0.19785
  point 0.098925 0.296776
  point 0 0.296776
  landing 0.098925 0.247313 Careiro
  channel Negro
  flows-into Amazonas
  point 0 0.503619
  point 0.296776 0.503619
  landing 0.179864 0.505418 Manaus
  channel Solimões
  flows-into Amazonas
  point 0 0.503619
  point 0 0.89932
  landing 0.001799 0.602545 Iranduba
  channel Lago
  point 0.179864 0
  point 0.179864 0.089932
  """

// A long, straight river with four landings.
pub const rio = """
  channel Rio
  width 3000
  point 0 0
  point 0 1.798641
  landing 0 0.098925 Alva
  landing 0 0.395701 Barra
  landing 0 0.701470 Coari
  landing 0 0.998246 Tefé
  """

// Boca is a landing on Arm, but lies in Rio's water too.
pub const rio_and_arm = """
  {rio}
  channel Arm
  width 400
  flows-into Rio
  point 0 0.197850
  point 0.107918 0.278789
  landing 0.011871 0.206754 Boca
  """

// Lago isn't connected to Rio.
pub const rio_and_lake = """
  {rio}
  channel Lago
  point 0.269796 0
  point 0.269796 0.089932
  """

// Juruá counts its own kilometers. Lago isn't connected, but its landing is 150 m from Rio's bank.
pub const rio_and_jurua = """
  channel Rio
  width 400
  km 100
  point 0.0000000 0.0000000
  point 0.0000000 0.8093883
  landing 0.0017986 0.0179864 Alva
  landing 0.0017986 0.3957010 Barra
  landing 0.0017986 0.7464359 Tefé
  channel Juruá
  width 200
  km 0
  flows-into Rio
  point 0.0000000 0.1798641
  point 0.2697961 0.1798641
  landing 0.1528845 0.1798641 Carauari
  channel Lago
  width 100
  point -0.0040469 0.5395922
  point -0.0040469 0.6295243
  landing -0.0031476 0.5845582 Sítio
  """
