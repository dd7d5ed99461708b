test for_name {
  "x", 1             => "x_1"
  "x_1", 2           => "x_1_2"
  "let", 3           => "let_3"
  "", 4              => "v_4"
  "2nd", 5           => "v2nd_5"
  "@x", 6            => "v_x_6"
  "é", 7             => "v___7"
  "a|) (exit);\n", 8 => "a____exit____8"
}
