# Multi-head attention over a batch of sequences.
input x: [batch, time, width]
input w: [features, 3*width]
input mask: [batch, time]
size heads

qkv = reshape(x @ w, [batch, time, 3, heads, -1])
q = swapaxes(qkv[:, :, 0], 1, 2)
k = swapaxes(qkv[:, :, 1], 1, 2)
v = swapaxes(qkv[:, :, 2], 1, 2)

scores = q @ swapaxes(k, -1, -2) / sqrt(q.shape[-1])
weights = softmax(scores + mask[:, None, None, :], -1)
y: [batch, time, width] = reshape(swapaxes(weights @ v, 1, 2), [batch, time, -1])
