let total = 0;
fn count(step, limit) {
  let spare = 1;
  fn tick() { total = total + step; show(); }
  { let step = 2; total = step; }
  let spare = 3;
  tick();
}
fn show() { print(total, missing); }
count(1, 10);
