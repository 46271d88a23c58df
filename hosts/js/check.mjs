import assert from "node:assert/strict";
import { test } from "node:test";
import { Carousel, InvalidArgument } from "../../dist/js/index.js";

const numbered = (widths) => widths.map((width, index) => ({ id: `${index}`, width }));

test("it runs on the fractional milliseconds that a browser gives", () => {
  const strip = new Carousel(numbered([300, 300]), 400, { loops: true, advanceEvery: 1000 });
  for (let frame = 0; frame < 90; frame++) strip.tick(1000 / 60);
  assert.equal(strip.current(), "1");
  assert.deepEqual(strip.frame().slides.map((placed) => placed.x), [0, 300]);
});

test("a refused call throws, and leaves the carousel usable", () => {
  const strip = new Carousel(numbered([300, 300]), 400);
  assert.throws(() => strip.goToDot(2), { tag: "no_such_dot", message: "there is no dot 2" });
  assert.throws(() => strip.resize(399.5), InvalidArgument);
  assert.throws(() => strip.tick(-1), InvalidArgument);
  assert.equal(strip.current(), "0");
});

test("the longest row can be dragged as far as a drag goes", () => {
  const strip = new Carousel(numbered([2 ** 31 - 2, 1]), 2 ** 31 - 2, { loops: true });
  for (const distance of [-(2 ** 31), 2 ** 31 - 1]) {
    strip.grab();
    strip.drag(distance);
    strip.release();
    strip.tick(300);
    assert.equal(strip.frame().slides[0].x, 0);
  }
});

test("the widest slide can be paged, swiped and edited in the narrowest view", () => {
  const options = { loops: true, glideTime: 0, preloadPages: 2 ** 31 };
  const strip = new Carousel(numbered([2 ** 31 - 1]), 1, options);
  strip.previous();
  assert.equal(strip.frame().slides[0].x, 2 - 2 ** 31);
  strip.grab();
  strip.drag(2 ** 30);
  strip.setSlides(numbered([2 ** 31 - 2, 1]));
  strip.release();
  assert.equal(strip.dot(), 2 ** 30 - 2);
  assert.deepEqual(strip.frame().preload, ["1"]);
});

test("the distance left still fits a number after a billion laps become long", () => {
  const strip = new Carousel(numbered([1, 1]), 1, { loops: true });
  strip.grab();
  strip.drag(-(2 ** 31));
  const before = strip.frame().slides;
  strip.setSlides(numbered([1, 2 ** 31 - 2]));
  assert.deepEqual(strip.frame().slides, before);
  assert.equal(strip.distanceLeft(), -8 * (2 ** 31 - 1));
});

test("a drag of a billion laps carries on when the slides are reordered and made long", () => {
  const strip = new Carousel(numbered([1, 1]), 1, { loops: true });
  strip.grab();
  strip.drag(-(2 ** 31));
  strip.setSlides(numbered([1, 2 ** 31 - 2]).reverse());
  assert.deepEqual(strip.frame().slides.map(({ id, x }) => [id, x]), [["0", 0]]);
  assert.equal(strip.distanceLeft(), -(2 ** 31 - 1));
});

test("the longest pull against an end goes forward when the row becomes the longest", () => {
  const view = 2 ** 30;
  const strip = new Carousel(numbered([view]), view, { glideTime: 0 });
  strip.grab();
  strip.drag(-(2 ** 31));
  strip.setSlides(numbered([view, view - 1]));
  strip.release();
  assert.equal(strip.current(), "1");
});

test("sending a slide to the back of 100,000 leaves a jump as it was", () => {
  const slides = numbered(Array(100_000).fill(21_474));
  const strip = new Carousel(slides, 21_474, { loops: true });
  strip.goToDot(2);
  strip.setSlides([...slides.slice(1), slides[0]]);
  assert.equal(strip.distanceLeft(), 2 * 21_474);
});

test("the last page of the widest slide hands its place over", () => {
  const strip = new Carousel(numbered([2 ** 31 - 3, 1, 1]), 1, { loops: true });
  strip.goToDot(2 ** 31 - 4);
  strip.tick(300);
  strip.remove("0");
  assert.deepEqual([strip.current(), strip.frame().isResting], ["1", true]);
});

test("the layout can be given at the start, and changed later", () => {
  const strip = new Carousel(numbered([300, 300, 300]), 600, { gap: 10, peek: 40, glideTime: 0 });
  const xs = () => strip.frame().slides.map((placed) => placed.x);
  assert.deepEqual(xs(), [40, 350]);
  strip.setLayout(20, 0, true);
  assert.deepEqual(xs(), [150, 470]);
  for (const bad of [-1, 2 ** 31]) {
    assert.throws(() => strip.setLayout(bad, 0, false), { tag: "bad_gap" });
    assert.throws(() => strip.setLayout(0, bad, false), { tag: "bad_peek" });
    assert.throws(() => new Carousel([], 600, { gap: bad }), InvalidArgument);
    assert.throws(() => new Carousel([], 600, { peek: bad }), InvalidArgument);
  }
  assert.deepEqual(xs(), [150, 470]);
});

test("100,000 slides can have the widest gaps and peek", () => {
  const count = 100_000;
  const strip = new Carousel(numbered(Array(count).fill(1)), 101, { loops: true, glideTime: 0 });
  strip.setLayout(Math.floor((2 ** 31 - 1) / count) - 1, 2 ** 31 - 1, false);
  strip.previous();
  assert.equal(strip.dot(), count - 1);
  assert.deepEqual(strip.frame().slides.map(({ lap, x }) => [lap, x]), [[-1, 50]]);
});

test("the last pages of the longest row join, and part when the view narrows", () => {
  const view = 2 ** 30;
  const options = { peek: 2 ** 20, glideTime: 0 };
  const strip = new Carousel(numbered([view - 1, view - 1, 1]), view, options);
  strip.goToSlide("2");
  assert.deepEqual([strip.current(), strip.dot(), strip.dotCount()], ["2", 1, 2]);
  assert.deepEqual(strip.frame().slides.map((placed) => placed.x), [0, view - 1]);
  strip.resize(view - 1);
  assert.deepEqual([strip.current(), strip.dot(), strip.dotCount()], ["2", 2, 3]);
});

for (const count of [2, 200, 100_000]) {
  test(`one lap shows all of ${count} slides`, () => {
    const widths = Array.from({ length: count }, (_, index) => 100 + ((index * 7919) % 900));
    const strip = new Carousel(numbered(widths), 1000, { loops: true });
    const seen = new Set();
    for (let page = 0; page < strip.dotCount(); page++) {
      for (const placed of strip.frame().slides) if (placed.isFullyVisible) seen.add(placed.id);
      strip.next();
      strip.tick(300);
    }
    assert.equal(seen.size, count);
    assert.equal(strip.current(), "0");
  });
}
