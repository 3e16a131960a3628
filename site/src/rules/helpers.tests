// Shapes and slow, plain measurements that several files' tests share.
import ./plane { Point, point }
import ./shape { Ring }

pub fn path(corners: [(F64, F64)]) -> List<Point> { corners.map(((x, y)) => point(x, y)) }

pub fn block(left: F64, top: F64, right: F64, bottom: F64) -> Ring {
  path([(left, top), (right, top), (right, bottom), (left, bottom)])
}
