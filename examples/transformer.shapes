# A transformer's layer is written once, and used as often as it's needed.
def dense(x: [..., n], w: [n, m]) -> [..., m]:
    return x @ w

def split_heads(x: [b, t, d], heads: size) -> [b, heads, t, d / heads]:
    return swapaxes(reshape(x, [b, t, heads, -1]), 1, 2)

def project(x, w: [d, 3*d]):
    all = dense(x, w)
    return all[..., :d], all[..., d:2*d], all[..., 2*d:]

def layer(x: [b, t, d], w) -> [b, t, d]:
    q, k, v = project(x, w)
    scores = split_heads(q, heads) @ swapaxes(split_heads(k, heads), -1, -2)
    mixed = softmax(scores, -1) @ split_heads(v, heads)
    return x + reshape(swapaxes(mixed, 1, 2), [b, t, d])

size heads
input x: [batch, time, width]
input w1: [width, 3*width]
input w2: [width, 3*width]
y = layer(layer(x, w1), w2)
